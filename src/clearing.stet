// Makes a puzzle plain, by clearing away every rock that it can do without.
import ./maker
import ./puzzle { Puzzle }
import ./yard { Square, Yard }
import ./walk

// A cleared rock leaves grass, so any ice that it hid goes with it.
fn with_only(yard: Yard, kept: [Square]) -> Yard {
  Yard {
    ..yard,
    ice: yard.ice.filter(square => not yard.obstacles.has(square)),
    obstacles: yard.obstacles.filter(rock => kept.has(rock)),
  }
}

// Returns none unless it's still the same puzzle, and a fair one, with just these rocks.
fn keeping(usual: Puzzle, kept: [Square]) -> Puzzle? {
  yard = with_only(usual.yard, kept)
  if walk.run(yard, usual.printed) != usual.failed_walk() { return none }
  if not maker.rival_walks(yard, usual.printed, usual.repair).is_empty() { return none }

  Puzzle.of(usual.grade, yard, usual.printed, is_plain: true)
}

// Lists each way to choose `count` of the rocks. Those with the earlier rocks come first.
fn choices(rocks: [Square], count: Int) -> List<List<Square>> {
  if count == 0 { return [[]] }

  var found = List<List<Square>>()
  for at, first in rocks {
    for rest in choices(rocks[at + 1..], count - 1) { found.push([first] + rest) }
  }

  found
}

// Keeps the fewest rocks that will do. Clearing one at a time wouldn't find them: two rocks may
// only be able to go together, if a dog that gets past either would crash on the kennel at the
// other.
pub fn make_plain(usual: Puzzle) -> Puzzle uses nothing {
  rocks = usual.yard.squares().filter(square => usual.yard.ground(square) == :obstacle)
  for count in 0..=rocks.size {
    for kept in choices(rocks, count) {
      if keeping(usual, kept) is some(plain) { return plain }
    }
  }

  panic("the maker's puzzles are fair with all their rocks")
}
