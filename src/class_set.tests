fn seeds(set: Str, first_seed: u64, fault: Kind? = none) -> List<u64> {
  choose(Request { counts: counts.parse(set), first_seed, fault }).map(pick => pick.seed)
}

test "grades go from easy to hard, and each has its shortest walks first" {
  expect seeds("hard=2,easy=4,medium=3", 1) == [2, 3, 1, 4, 1, 4, 5, 1, 2]
}

test "a fault's kind is that of the printed card, and not of its repair" {
  expect maker.make(:easy, 21).repair.card == :turn(:left)
  expect seeds("easy=4,medium=1", 20, :step) == [21, 20, 23, 24, 21]
  expect seeds("easy=6", 100, :repeat) == [103, 105, 123, 126, 110, 122]
}

test "a yard that shows no ice off the corrected walk is passed over" {
  bare_seed: u64 = each(1464, 12128)
  expect seeds("easy=1", bare_seed) == [bare_seed + 1]
}

test "after the largest seed comes 0" {
  largest = u64.max_value()
  expect seeds("easy=4", largest - 1) == [largest, 0, largest - 1, 1]
}

// With 39, an easy set of REPEAT faults needs exactly a third in each of its three places.
test "the largest sets can be filled, for every grade and kind of fault" {
  (grade, fault, count) = (each(Grade.all), each(Kind.all), each(39, 40))
  expect seeds("{grade.name}={count}", 7800, fault).size == count
}
