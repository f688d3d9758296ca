import cli
import io
import ./cards { Kind }
import ./class_set { Request }
import ./clearing
import ./counts
import ./grades { Grade }
import ./handouts
import ./maker
import ./saving
import ./sheets

// The only way that the program writes a file fails if the name is taken.
claim never uses files except [io.make_folders, io.list_names, io.save_new]

// A seed that we choose is short, since someone may have to type it in from the sheet.
const fresh_seeds = 1_000_000

// Makes a paper coding puzzle with one wrong card, and prints it as an SVG page.
// With --set, it saves a whole class's puzzles and keys in a folder.
data Options {
  grade: Grade?,   // how hard the puzzle is; without it, easy
  seed: u64?,      // which puzzle to make, or where a set starts; without it, a random one
  key: Bool,       // print the answer key in place of the puzzle
  plain: Bool,     // clear away every rock that the puzzle doesn't need
  set: Text?,      // make a class set of up to 40, such as easy=10,medium=15,hard=5
  out: cli.File?,  // the new or empty folder to save the set in
  fault: Kind?,    // the kind of card that's wrong in every puzzle of the set
}
  where set is none or out is not none, "--set needs --out, the folder to save it in",
    set is none or not key, "--key can't go with --set, which saves all the keys",
    set is none or grade is none, "--grade can't go with --set, which names its own grades",
    out is none or set is not none, "--out needs --set",
    fault is none or set is not none, "--fault needs --set",
    not key or seed is not none, "--key needs the --seed that's printed on the puzzle"

Options is cli.Cli {
  grade as "-g --grade",
  seed as "-s --seed",
  key as "-k --key",
  set as "--set COUNTS",
  out as "--out FOLDER",
  fault as "--fault"
}

fn random_seed() -> u64 { u64(Random.below(fresh_seeds)) }

fn random_seed_with_spare_ice(grade: Grade) -> u64 {
  loop {
    seed = random_seed()
    if maker.make(grade, seed).shows_spare_ice() { return seed }
  }
}

fn print_sheet(options: Options) {
  claim before sheets.puzzle_sheet(drawn, _, _) {
    options.seed is not none or drawn.shows_spare_ice()
  }

  grade = options.grade else :easy
  seed = options.seed else random_seed_with_spare_ice(grade)
  made = clearing.plain_or_usual(maker.make(grade, seed), options.plain)
  sheet = if options.key { sheets.key_sheet(made, seed) } else { sheets.puzzle_sheet(made, seed) }
  io.write_stdout(sheet.xml())
}

fn save_set(request: Request, is_plain: Bool, folder: Path) {
  claim before io.write_stdout(_) { saving.save_all returned _ }

  set = handouts.make(request, class_set.choose(request), is_plain)
  saving.save_all(folder, set.files)
  io.write_stdout(set.list)
}

fn run(options: Options) {
  if options.set is some(set) and options.out is some(out) {
    first_seed = options.seed else random_seed()
    request = Request { counts: counts.parse(set), first_seed, fault: options.fault }
    save_set(request, options.plain, out.path())
  } else {
    print_sheet(options)
  }
}

fn main() -> u8 {
  options = cli.read<Options>("robot-dog", reject_repeats: true) catch e { return cli.report(e) }
  run(options) catch e {
    return match e {
      counts.CountsError(wrong) => cli.report(cli.invalid("robot-dog", wrong.message))
      io.Error(failure) => io.report(1, "robot-dog: {failure}")
    }
  }

  0
}
