import ./counts

fn small_set() -> Handouts {
  request = Request { counts: counts.parse("medium=1,easy=1"), first_seed: 20, fault: :step }
  make(request, class_set.choose(request), is_plain: false)
}

test "the list says how to make the set again, and gives each answer" {
  expect small_set().list.lines() == [
    "Class set: --set easy=1,medium=1 --seed 20 --fault step",
    "1. easy, seed 20: Card 2 should be STEP 1.",
    "2. medium, seed 21: Card 1 should be TURN LEFT.",
  ]
}

test "each puzzle has a sheet and a key, which say its number" {
  files = small_set().files
  expect files[..4].map(file => file.name)
    == ["puzzle-01.svg", "key-01.svg", "puzzle-02.svg", "key-02.svg"]
  expect files[4..].map(file => file.name) == ["answers.svg", "puzzles.html", "keys.html"]
  for file in files[2..4] {
    expect file.contents.contains(">Puzzle 2<") and file.contents.contains(">medium, seed 21<")
  }
}
