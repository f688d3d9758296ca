// These tests run the real main on a simulated machine.
import server/scenarios { run_command }

fn with_tool(scene: fn()) { scenarios.run(main, autostart: false, scene) }

test "a sheet names the grade and the seed that make it again" with scenarios {
  with_tool(() => {
    first = run_command("")
    expect first.exit_code == 0 and first.stdout.starts_with("<svg ")
    (_, some(rest)) = first.stdout.cut_text(">easy, seed ") else panic("the sheet has no seed")
    expect run_command("--grade easy --seed {rest.cut('<').0}") == first
  })
}

test "without a seed, each run makes a new puzzle" with scenarios {
  with_tool(() => {
    expect Set.of(List.filled_by(3, _ => run_command("").stdout)).size == 3
  })
}

test "a random seed passes over a yard that shows no ice off the corrected walk" {
  (grade, bare_seed) = each((Grade.easy, 1464), (Grade.medium, 3510), (Grade.hard, 2236))
  for drawn in [bare_seed, bare_seed, 7] { Random.below.answer_next(drawn) }
  expect random_seed_with_spare_ice(grade) == 7
}

test "a wrong option is refused, and nothing is printed" with scenarios {
  arguments = each("--grade expert", "--seed=-1", "--seed 18446744073709551616", "stray", "--key")
  with_tool(() => {
    result = run_command(arguments)
    expect result.exit_code == 2 and result.stdout == "" and result.stderr != ""
  })
}

test "--key prints the key to the puzzle with that grade and seed" with scenarios {
  made = maker.make(:medium, 7)
  with_tool(() => {
    expect run_command("-g medium -s 7").stdout == sheets.puzzle_sheet(made, 7).xml()
    expect run_command("-g medium -s 7 --key").stdout == sheets.key_sheet(made, 7).xml()
  })
}
