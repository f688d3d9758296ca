test "a program has its grade's length, and step, turn and repeat cards" (grade: Grade, seed: u64) {
  var rng = random.new(seed)
  program = invent(grade, edit rng)
  expect program.size == grade.cards
  expect program.any(card => card is :step(_))
  expect program.any(card => card is :turn(_))
  expect program.any(card => card is :repeat(_, _))
}

test "a program that spins, plods or ends on a turn doesn't look sensible" {
  expect looks_sensible([:repeat(2, 2), :turn(:left), :step(1), :step(2)])
  expect not looks_sensible([:repeat(2, 3), :turn(:left), :step(1), :turn(:right), :step(1)])
  expect not looks_sensible([:repeat(2, 2), :step(1), :step(1)])
  expect not looks_sensible([:step(1), :turn(:left)])
  expect not looks_sensible([])
}

test "a fault changes one card, and leaves the program sensible" {
  expect faults(:easy, [:repeat(2, 2), :turn(:left), :step(1)]) == [
    Swap { at: 0, card: :repeat(3, 2) },
    Swap { at: 0, card: :repeat(4, 2) },
    Swap { at: 1, card: :turn(:right) },
    Swap { at: 2, card: :step(2) },
    Swap { at: 2, card: :step(3) },
  ]
}
