import ./sketch { yard_of }

fn walked(rows: [Str], program: [Card]) -> Walk {
  run(yard_of(rows), program) else panic("the test's cards can be played")
}

// Returns the column and the row where the dog stops, and whether it crashed.
fn ending(rows: [Str], program: [Card]) -> (Int, Int, Bool) {
  walk = walked(rows, program)
  (walk.stop.column, walk.stop.row, walk.crashed)
}

test "left and right are the dog's own" {
  rows = ["...", ".>.", "..K"]
  expect ending(rows, [:turn(:left), :step(1)]) == (1, 0, false)
  expect ending(rows, [:turn(:right), :step(1)]) == (1, 2, false)
  expect ending(rows, [:turn(:right), :step(1), :turn(:left), :step(1)]) == (2, 2, false)
}

test "a whole slide is one step, and the card's other steps follow it" {
  rows = [">~~..", ".....", ".....", ".....", "....K"]
  expect ending(rows, [:step(1)]) == (3, 0, false)
  expect ending(rows, [:step(2)]) == (4, 0, false)
  expect walked(rows, [:step(2)]).squares().map(square => square.column) == [1, 2, 3, 4]
}

test "a rock or the fence ends the walk, on grass and on ice" {
  program: List<Card> = [:step(1), :turn(:right), :step(1)]
  expect ending([">#.", "...", "..K"], program) == (0, 0, true)
  expect ending([">~#", "...", "..K"], program) == (1, 0, true)
  expect ending([">~~", "...", "..K"], program) == (2, 0, true)
}

test "the dog is home only if it stops at the kennel without a crash" {
  expect gets_home(yard_of([">K.", "...", "..."]), [:step(1)])
  expect not gets_home(yard_of([">K.", "...", "..."]), [:step(2)])
  expect not gets_home(yard_of([">K#", "...", "..."]), [:step(2)])
  expect not gets_home(yard_of([">K.", "...", "..."]), [:step(1), :repeat(2, 2)])
}

test "the first move is the first playing of a step card, after any turns" {
  rows = [">..", "...", "..K"]
  expect walked(rows, [:turn(:left), :step(1)]).crashes_on_first_move()
  expect walked(rows, [:step(3)]).crashes_on_first_move()
  expect not walked(rows, [:step(2)]).crashes_on_first_move()
  expect not walked(rows, [:repeat(2, 2), :step(1), :turn(:left)]).crashes_on_first_move()
}

test "going back or around again retraces a walk, and meeting it doesn't" {
  rows = [">..", "...", "..K"]
  expect walked(rows, [:step(1), :turn(:left), :turn(:left), :step(1)]).retraces()
  expect walked(rows, [:repeat(4, 2), :step(1), :turn(:right), :step(1)]).retraces()
  expect not walked(rows, [:repeat(4, 2), :step(1), :turn(:right)]).retraces()
}
