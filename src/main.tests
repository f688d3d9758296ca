// These tests run the real main on a simulated machine. They cover single pages, then options,
// then a set's list, and then its folder.
import server/scenarios {
  CommandResult, check_concurrent, main_host, read_file, run_command, write_file,
}
import ./half_saved { half_saved_name }

fn with_tool(scene: fn()) { scenarios.run(main, autostart: false, scene) }

fn saved_files() -> Map<Text, List<u8>> { main_host().edit_disk(disk => copy disk.files) }

// Single pages

fn seed_on(easy_sheet: Str) -> u64 {
  (_, some(rest)) = easy_sheet.cut_text(">easy, seed ") else panic("the sheet has no seed")
  rest.cut('<').0.cut(',').0.to_u64() else panic("the seed isn't a number")
}

test "a sheet names the grade and the seed that make it again" with scenarios {
  with_tool(() => {
    first = run_command("")
    expect first.exit_code == 0 and first.stdout.starts_with("<svg ")
    seed = seed_on(first.stdout)
    expect first.stdout.contains(">easy, seed {seed}<")
    expect run_command("--grade easy --seed {seed}") == first
  })
}

test "a plain sheet and its key say so, and name the seed that makes them again" with scenarios {
  with_tool(() => {
    first = run_command("--plain")
    seed = seed_on(first.stdout)
    expect first.stdout.contains(">easy, seed {seed}, plain<")
    expect run_command("--seed {seed} --plain") == first
    expect run_command("--seed {seed} --plain --key").stdout.contains(">easy, seed {seed}, plain<")
  })
}

test "--key prints the key to the puzzle with that grade and seed" with scenarios {
  made = maker.make(:medium, 7)
  with_tool(() => {
    expect run_command("-g medium -s 7").stdout == sheets.puzzle_sheet(made, 7).xml()
    expect run_command("-g medium -s 7 --key").stdout == sheets.key_sheet(made, 7).xml()
  })
}

test "without a seed, each run makes a new puzzle" with scenarios {
  with_tool(() => {
    expect Set.of(List.filled_by(3, _ => run_command("").stdout)).size == 3
  })
}

test "a random seed passes over a yard that shows no ice off the corrected walk" {
  (grade, bare_seed) = each(
    (Grade.easy, 1464),
    (Grade.easy, 47904),
    (Grade.easy, 73148),
    (Grade.medium, 3510),
    (Grade.medium, 55820),
    (Grade.medium, 840788),
    (Grade.hard, 2236),
    (Grade.hard, 877833),
  )
  for drawn in [bare_seed, bare_seed, 7] { Random.below.answer_next(drawn) }
  expect random_seed_with_spare_ice(grade) == 7
}

// Options

fn expect_options_refused(arguments: Str, why: Str) {
  result = run_command(arguments)
  expect result.exit_code == 2 and result.stdout == "" and result.stderr.contains(why)
  expect saved_files().is_empty() and not main_host().edit_disk(disk => disk.folders.has("class"))
}

test "wrong options for a page say why, and print nothing" with scenarios {
  (arguments, why) = each(
    ("--grade expert", "--grade has to be one of"),
    ("--seed=-1", "--seed"),
    ("--seed 18446744073709551616", "--seed"),
    ("stray", "doesn't take any operands"),
    ("--key", "--key needs the --seed"),
    ("--plain --key", "--key needs the --seed"),
  )
  with_tool(() => expect_options_refused(arguments, why))
}

test "wrong options for a set say why, and save nothing" with scenarios {
  (arguments, why) = each(
    ("--set easy=20,hard=21 --out class", "40 puzzles at most"),
    ("--set easy=41 --out class", "from 1 to 40"),
    ("--set easy=0,hard=1 --out class", "from 1 to 40"),
    ("--set easy=1,easy=1 --out class", "only once"),
    ("--set expert=1 --out class", "easy, medium or hard"),
    ("--set easy --out class", "with their counts"),
    ("--set easy=1", "--set needs --out"),
    ("--set easy=1 --out class --key", "--key can't go with --set"),
    ("--set easy=1 --out class --key --seed 1", "--key can't go with --set"),
    ("--set easy=1 --out class --grade easy", "--grade can't go with --set"),
    ("--set easy=1 --out class --fault loop", "--fault has to be one of"),
    ("--out class", "--out needs --set"),
    ("--fault step", "--fault needs --set"),
  )
  with_tool(() => expect_options_refused(arguments, why))
}

test "a second --set, --fault or --seed is refused" with scenarios {
  (arguments, option) = each(
    ("--set easy=2 --set hard=1 --seed 1 --out class", "--set"),
    ("--set easy=3 --fault step --fault turn --seed 1 --out class", "--fault"),
    ("-s 1 --seed 2 --key", "--seed"),
  )
  with_tool(() => expect_options_refused(arguments, option))
}

test "no option can be given a value twice, however it's written" with scenarios {
  (option, other_form, value, others) = each(
    ("--grade", "-g ", "easy", "--plain"),
    ("--seed", "-ks", "1", "--plain"),
    ("--seed", "-s ", "1", "--set easy=1 --out class"),
    ("--set", "--set=", "easy=1", "--out class"),
    ("--out", "--out=", "class", "--set easy=1"),
    ("--fault", "--fault=", "turn", "--set easy=1 --out class"),
  )
  forms: List<Text> = ["{option} {value}", "{other_form}{value}"]
  arguments = "{each(forms)} {others} {each(forms)}"
  with_tool(() => expect_options_refused(arguments, "{option} was given twice"))
}

test "repeating --key or --plain is harmless" with scenarios {
  with_tool(() => {
    once = run_command("-s 1 --key --plain")
    expect once.exit_code == 0 and run_command("-s 1 --key --plain -kk --plain --key") == once
  })
}

// A set's list. class_set.tests has the rules for which puzzles it takes.

fn expect_list(arguments: Str, lines: Str, folder: Str = "class") {
  expect run_command("{arguments} --out {folder}")
    == CommandResult { exit_code: 0, stdout: "{lines}\n" }
}

test "a set is saved and listed, and a second can't go in its folder" with scenarios {
  with_tool(() => {
    expect_list(
      "--set easy=2,hard=1 --seed 1",
      """
        Class set: --set easy=2,hard=1 --seed 1
        1. easy, seed 3: Card 4 should be TURN LEFT.
        2. easy, seed 1: Card 1 should be TURN RIGHT.
        3. hard, seed 1: Card 1 should be REPEAT next 2 cards 3 times.
        """,
    )
    expect saved_files().has("class/key-03.svg")
    expect_folder_refused("--set easy=2 --seed 50", "class")
  })
}

test "without a seed each set is new, and its first line makes it again" with scenarios {
  with_tool(() => {
    first = run_command("--set hard=1,easy=2 --fault turn --out first")
    again = first.stdout.lines()[0].trim_prefix("Class set: ")
    expect again.words().get(3)?.to_int() is some(seed) and seed < 1_000_000
    expect run_command("{again} --out again") == first
    expect run_command("--set hard=1,easy=2 --fault turn --out other").stdout != first.stdout
  })
}

test "--fault holds for every grade, and is in the list's first line" with scenarios {
  with_tool(() => {
    expect_list(
      "--set hard=2,medium=2 --fault repeat --seed 900",
      """
        Class set: --set medium=2,hard=2 --seed 900 --fault repeat
        1. medium, seed 900: Card 2 should be REPEAT next 2 cards 4 times.
        2. medium, seed 905: Card 1 should be REPEAT next 4 cards 3 times.
        3. hard, seed 900: Card 7 should be REPEAT next 3 cards 4 times.
        4. hard, seed 902: Card 5 should be REPEAT next 3 cards 3 times.
        """,
    )
  })
}

test "a plain set has the usual set's seeds, and can't go in its folder" with scenarios {
  answers = """
    1. easy, seed 503: Card 4 should be TURN LEFT.
    2. easy, seed 500: Card 1 should be TURN RIGHT.
    3. easy, seed 501: Card 2 should be STEP 1.
    """
  with_tool(() => {
    expect_list(
      "--set easy=3 --seed 500 --plain",
      "Class set: --set easy=3 --seed 500 --plain\n{answers}",
    )
    expect_list("--set easy=3 --seed 500", "Class set: --set easy=3 --seed 500\n{answers}", "usual")
    expect_folder_refused("--set easy=3 --seed 500 --plain", "usual")
  })
}

test "a plain set's first line ends with --plain, after any --fault" with scenarios {
  with_tool(() => {
    expect_list(
      "--plain --set hard=1,easy=2,medium=2 --fault turn --seed 60",
      """
        Class set: --set easy=2,medium=2,hard=1 --seed 60 --fault turn --plain
        1. easy, seed 60: Card 3 should be TURN LEFT.
        2. easy, seed 64: Card 1 should be TURN RIGHT.
        3. medium, seed 62: Card 4 should be TURN LEFT.
        4. medium, seed 71: Card 3 should be TURN LEFT.
        5. hard, seed 60: Card 9 should be TURN LEFT.
        """,
    )
  })
}

test "a set takes a repeated --plain, and passes over the same yards" with scenarios {
  with_tool(() => {
    expect_list(
      "--plain --set hard=3 -s 2235 --plain",
      """
        Class set: --set hard=3 --seed 2235 --plain
        1. hard, seed 2235: Card 1 should be STEP 1.
        2. hard, seed 2237: Card 7 should be REPEAT next 2 cards 2 times.
        3. hard, seed 2238: Card 8 should be STEP 1.
        """,
    )
  })
}

// A set's folder

fn expect_folder_refused(arguments: Str, folder: Str) {
  before = saved_files()
  result = run_command("{arguments} --out {folder}")
  expect result.exit_code == 1 and result.stdout == "" and result.stderr.contains(folder)
  expect saved_files() == before
}

test "missing folders above a set's are made, and then aren't empty" with scenarios {
  with_tool(() => {
    expect_list(
      "--set medium=3 --seed 840787",
      """
        Class set: --set medium=3 --seed 840787
        1. medium, seed 840787: Card 1 should be TURN LEFT.
        2. medium, seed 840790: Card 6 should be TURN RIGHT.
        3. medium, seed 840789: Card 2 should be REPEAT next 4 cards 3 times.
        """,
      folder: "school/term/class",
    )
    paths = saved_files().keys()
    expect paths.size == 9 and paths.all(path => path.starts_with("school/term/class/"))
    expect_folder_refused("--set easy=1 --seed 1", "school")
  })
}

test "a file in the folder's place is refused" with scenarios {
  with_tool(() => {
    write_file("class", "mine\n")
    expect_folder_refused("--set easy=1 --seed 1", "class")
  })
}

test "a folder with a visible file beside a hidden one is refused" with scenarios {
  with_tool(() => {
    write_file("class/.DS_Store", "x\n")
    write_file("class/notes.txt", "mine\n")
    expect_folder_refused("--set easy=1 --seed 1", "class")
  })
}

test "a set is saved beside hidden files and folders, which stay" with scenarios {
  with_tool(() => {
    write_file("class/.DS_Store", "x\n")
    write_file("class/.old/notes.txt", "mine\n")
    expect_list(
      "--set easy=3 --seed 73147",
      """
        Class set: --set easy=3 --seed 73147
        1. easy, seed 73150: Card 2 should be STEP 1.
        2. easy, seed 73154: Card 3 should be REPEAT next 2 cards 4 times.
        3. easy, seed 73147: Card 1 should be TURN RIGHT.
        """,
    )
    expect read_file("class/.DS_Store") == "x\n" and read_file("class/.old/notes.txt") == "mine\n"
  })
}

test "a half-saved hidden file doesn't stop the next set" with scenarios {
  with_tool(() => {
    leftover = "class/{half_saved_name("puzzles.html")}"
    write_file(leftover, "<!doctype html>\n")
    expect_list(
      "--set hard=3 --seed 1",
      """
        Class set: --set hard=3 --seed 1
        1. hard, seed 1: Card 1 should be REPEAT next 2 cards 3 times.
        2. hard, seed 3: Card 2 should be STEP 2.
        3. hard, seed 2: Card 5 should be REPEAT next 3 cards 3 times.
        """,
    )
    expect read_file(leftover) is none
  })
}

test "a set that can't all be saved isn't listed" with scenarios {
  with_tool(() => {
    main_host().edit_disk(disk => { disk.free_bytes = 100_000 })
    result = run_command("--set easy=4 --seed 1 --out class")
    expect result.exit_code == 1 and result.stdout == "" and result.stderr.contains("class/")
    expect saved_files().has("class/puzzle-01.svg")
  })
}

test "two sets that are saved at once never share a folder" with scenarios {
  has_leftover = each(false, true)
  with_tool(() => {
    if has_leftover {
      write_file("class/{half_saved_name("puzzle-01.svg")}", "<svg ")
    }

    check_concurrent("--set easy=1 --seed 1 --out class", "--set easy=2 --seed 50 --out class")
  })
}
