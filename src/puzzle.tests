import ./sketch { yard_of }

test "a failing program with one repair is a puzzle" {
  yard = yard_of([">~.", "...", "..K"])
  puzzle = Puzzle.of(:hard, yard, [:step(1), :turn(:left), :step(2)])
  expect puzzle?.repair == Swap { at: 1, card: :turn(:right) }
}

test "a program that works, has no repair or can't be played is no puzzle" {
  yard = yard_of([">~.", "...", "..K"])
  expect Puzzle.of(:easy, yard, [:step(1), :turn(:right), :step(2)]) is none
  expect Puzzle.of(:easy, yard, [:step(1), :turn(:left), :step(1)]) is none
  expect Puzzle.of(:easy, yard, [:step(1), :turn(:right), :repeat(2, 2)]) is none
  expect Puzzle.of(:easy, yard, []) is none
}

test "a second repair spoils a puzzle, until a rock blocks it" {
  // Both a longer first step and a step in place of the last card get the dog home.
  program: List<Card> = [:step(1), :turn(:left), :step(1), :turn(:right), :turn(:left)]
  expect Puzzle.of(:easy, yard_of(["..K", ">..", "..."]), program) is none
  expect Puzzle.of(:easy, yard_of(["..K", ">.#", "..."]), program)?.repair
    == Swap { at: 4, card: :step(1) }
}

test "a crash on the first move is only for the easiest grade" {
  grade = each(Grade.all)
  puzzle = Puzzle.of(grade, yard_of([">..", "...", "K.."]), [:turn(:left), :step(2)])
  expect (puzzle is not none) == (grade == :easy)
}

test "ice is only spare if it's off the corrected walk, and not under a rock" {
  printed: List<Card> = [:step(1), :turn(:left), :step(2)]
  expect Puzzle.of(:easy, yard_of([">~.", "...", "..K"]), printed)?.shows_spare_ice() == false

  var yard = yard_of([">~.", "...", "~.K"])
  expect Puzzle.of(:easy, yard, printed)?.shows_spare_ice() == true

  yard.rocks.push(yard.ice[1])
  expect Puzzle.of(:easy, yard, printed)?.shows_spare_ice() == false
}
