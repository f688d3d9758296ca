import ./sheets

// Lists the puzzles of a set in order, each with its answer.
fn chosen(set: Str, first_seed: u64, fault: Kind? = none) -> List<Text> {
  picks = choose(Request { counts: counts.parse(set), first_seed, fault })
  picks.map(pick => "{pick.puzzle.grade.name} {pick.seed}: {sheets.answer(pick.puzzle)}")
}

test "grades go from easy to hard, and each has its shortest walks first" {
  expect chosen("hard=2,easy=4,medium=3", 1) == [
    "easy 2: Card 1 should be TURN RIGHT.",
    "easy 3: Card 4 should be TURN LEFT.",
    "easy 1: Card 1 should be TURN RIGHT.",
    "easy 4: Card 5 should be STEP 3.",
    "medium 1: Card 4 should be STEP 3.",
    "medium 4: Card 1 should be REPEAT next 2 cards 2 times.",
    "medium 5: Card 7 should be STEP 3.",
    "hard 1: Card 1 should be REPEAT next 2 cards 3 times.",
    "hard 2: Card 5 should be REPEAT next 3 cards 3 times.",
  ]
}

test "a fault's kind is that of the printed card, and not of its repair" {
  expect chosen("easy=4,medium=1", 20, :step) == [
    "easy 21: Card 1 should be TURN LEFT.",
    "easy 20: Card 2 should be STEP 1.",
    "easy 23: Card 1 should be TURN RIGHT.",
    "easy 24: Card 3 should be STEP 2.",
    "medium 21: Card 1 should be TURN LEFT.",
  ]
}

test "a set can have only REPEAT faults" {
  expect chosen("easy=6", 100, :repeat) == [
    "easy 103: Card 2 should be REPEAT next 2 cards 3 times.",
    "easy 105: Card 3 should be REPEAT next 2 cards 3 times.",
    "easy 123: Card 2 should be REPEAT next 2 cards 3 times.",
    "easy 126: Card 1 should be REPEAT next 2 cards 3 times.",
    "easy 110: Card 3 should be REPEAT next 2 cards 4 times.",
    "easy 122: Card 1 should be REPEAT next 2 cards 4 times.",
  ]
}

test "easy 12 is passed over, since it has the same cards as easy 11" {
  expect chosen("easy=4", 11) == [
    "easy 13: Card 5 should be STEP 2.",
    "easy 15: Card 1 should be TURN RIGHT.",
    "easy 11: Card 1 should be TURN LEFT.",
    "easy 14: Card 2 should be STEP 3.",
  ]
}

test "a yard that shows no ice off the corrected walk is passed over" {
  bare_seed: u64 = each(1464, 12128)
  expect chosen("easy=1", bare_seed) is [only] and only.starts_with("easy {bare_seed + 1}:")
  expect chosen("easy=4", 1463) == [
    "easy 1466: Card 3 should be STEP 1.",
    "easy 1467: Card 1 should be REPEAT next 2 cards 4 times.",
    "easy 1463: Card 4 should be TURN LEFT.",
    "easy 1465: Card 5 should be STEP 3.",
  ]
}

test "after the largest seed comes 0" {
  expect chosen("easy=4", u64.max_value() - 1) == [
    "easy 18446744073709551615: Card 1 should be TURN LEFT.",
    "easy 0: Card 5 should be STEP 2.",
    "easy 18446744073709551614: Card 3 should be STEP 2.",
    "easy 1: Card 1 should be TURN RIGHT.",
  ]
}

// With 39, an easy set of REPEAT faults needs exactly a third in each of its three places.
test "the largest sets can be filled, for every grade and kind of fault" {
  (grade, fault, count) = (each(Grade.all), each(Kind.all), each(39, 40))
  expect chosen("{grade.name}={count}", 7800, fault).size == count
}
