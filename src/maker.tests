import ./sketch { rows_of, yard_of }
import ./yard { Square }

test "a rock goes in a rival's way, and off the route" {
  var yard = yard_of(["..K", ">..", "..."]), rng = random.new(1)
  printed: List<Card> = [:step(1), :turn(:left), :step(1), :turn(:right), :turn(:left)]
  expect block_rivals(edit yard, printed, Swap { at: 0, card: :step(2) }, edit rng)
  expect yard.rocks == [Square { column: 1, row: 0 }]
}

test "a rival that keeps to the route can't be blocked" {
  var yard = yard_of([">..K", "....", "....", "...."]), rng = random.new(1)
  expect not block_rivals(edit yard, [:step(1), :step(1)], Swap { at: 0, card: :step(2) }, edit rng)
}

test "every seed gives a fair puzzle, and the same one each time" (grade: Grade, seed: u64) {
  made = make(grade, seed)
  expect made == make(grade, seed)
  expect made.corrected_walk().slides() >= grade.min_slides
  expect not made.failed_walk().squares().has(made.yard.kennel)
  expect rival_walks(made.yard, made.printed, made.repair).is_empty()
}

test "some easy puzzles crash on the first move, and no others do" {
  grade = each(Grade.all)
  puzzles = List.filled_by(100, seed => make(grade, u64(seed)))
  expect puzzles.any(made => made.failed_walk().crashes_on_first_move()) == (grade == :easy)
}

test "few yards show no ice off the corrected walk" {
  grade = each(Grade.all)
  puzzles = List.filled_by(1000, seed => make(grade, u64(seed)))
  expect puzzles.count(made => not made.shows_spare_ice()) <= 5
}

// If these three have to change, the keys to sheets that are already printed can't be made again.
test "an easy seed keeps its puzzle" {
  made = make(:easy, 1)
  expect made.printed == [:step(2), :repeat(2, 2), :step(3), :turn(:left), :step(3)]
  expect made.repair == Swap { at: 0, card: :turn(:right) }
  expect made.yard.rocks.map(rock => (rock.column, rock.row)) == [(1, 0), (1, 5), (2, 3)]
  expect rows_of(made.yard) == [
    ".#.~~~",
    "...~~~",
    "K~..~.",
    ".~#.~.",
    "......",
    ".#^...",
  ]
}

test "a medium seed keeps its puzzle" {
  made = make(:medium, 7)
  expect made.printed
    == [:step(3), :turn(:right), :step(1), :repeat(2, 3), :step(2), :turn(:right), :step(3)]
  expect made.repair == Swap { at: 4, card: :step(1) }
  expect rows_of(made.yard) == [
    "K~.....#",
    ".~>~~...",
    "~~.#..~~",
    "......~.",
    "...~~~..",
    ".#.~~.~#",
    "......~~",
    "......#.",
  ]
}

test "a hard seed keeps its puzzle" {
  made = make(:hard, 2)
  expect made.printed[..4] == [:turn(:left), :repeat(4, 2), :step(3), :turn(:left)]
  expect made.printed[4..]
    == [:repeat(4, 3), :step(3), :turn(:left), :step(1), :turn(:left), :step(1)]
  expect made.repair == Swap { at: 4, card: :repeat(3, 3) }
  expect rows_of(made.yard) == [
    "..~......",
    "....~~.#.",
    "#...~....",
    "..K.~~~~.",
    "....~~~.#",
    ".#.~~~~..",
    ".......~.",
    "~~~....~.",
    "~~..#..>#",
  ]
}
