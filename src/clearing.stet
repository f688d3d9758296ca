// Makes a puzzle plain, by clearing away every rock that it can do without.
import ./cards { Card }
import ./maker
import ./puzzle { Puzzle }
import ./yard { Square, Yard }
import ./walk

// The two yards look alike, except that some rocks have become grass.
spec fn only_loses_rocks(usual: Yard, plain: Yard) -> Bool {
  plain.size == usual.size
    and plain.start == usual.start
    and plain.heading == usual.heading
    and plain.kennel == usual.kennel
    and every square: Square {
      plain.ground(square) == usual.ground(square)
        or (usual.ground(square) == :rock and plain.ground(square) == :grass)
    }
}

// A walk that gets home meets no rock, so it can't miss one.
proof fn way_home_is_kept(usual: Yard, plain: Yard, program: [Card]) {
  require only_loses_rocks(usual, plain), walk.gets_home(usual, program)
  claim walk.run(plain, program) == walk.run(usual, program)

  if cards.unroll(program) is some(plays)
      and walk.run(usual, program) is some(before)
      and walk.run(plain, program) is some(after) {
    walk.rules_allow_one_walk(plain, plays, before, after)
  }
}

// A cleared rock leaves grass, so any ice that it hid goes with it.
fn with_only(yard: Yard, kept: [Square]) -> Yard {
  claim only_loses_rocks(yard, result)

  Yard {
    ..yard,
    ice: yard.ice.filter(square => not yard.rocks.has(square)),
    rocks: yard.rocks.filter(rock => kept.has(rock)),
  }
}

spec fn is_plain_version(usual: Puzzle, plain: Puzzle) -> Bool {
  plain.is_plain
    and plain.grade == usual.grade
    and plain.printed == usual.printed
    and plain.repair == usual.repair
    and only_loses_rocks(usual.yard, plain.yard)
}

// Returns none unless it's still the same puzzle, and a fair one, with just these rocks.
fn keeping(usual: Puzzle, kept: [Square]) -> Puzzle? {
  claim if result is some(plain) {
    is_plain_version(usual, plain)
      and plain.failed_walk() == usual.failed_walk()
      and plain.corrected_walk() == usual.corrected_walk()
  }

  yard = with_only(usual.yard, kept)
  if walk.run(yard, usual.printed) != usual.failed_walk() { return none }
  if not maker.rival_walks(yard, usual.printed, usual.repair).is_empty() { return none }

  proof way_home_is_kept(usual.yard, yard, usual.corrected())
  Puzzle.of(usual.grade, yard, usual.printed, is_plain: true)
}

// Lists each way to choose `count` of the rocks. Those with the earlier rocks come first.
fn choices(rocks: [Square], count: Int) -> List<List<Square>> {
  if count == 0 { return [[]] }

  var found = List<List<Square>>()
  for at, first in rocks {
    for rest in choices(rocks[at + 1..], count - 1) { found.push([first] + rest) }
  }

  found
}

// Keeps the fewest rocks that will do. Clearing one at a time wouldn't find them: two rocks may
// only be able to go together, if a dog that gets past either would crash on the kennel at the
// other.
pub fn make_plain(usual: Puzzle) -> Puzzle uses nothing {
  claim is_plain_version(usual, result)
  claim result.failed_walk() == usual.failed_walk()
  claim result.corrected_walk() == usual.corrected_walk()

  // Clearing never takes away the ice that hides the route.
  claim if usual.shows_spare_ice() { result.shows_spare_ice() }

  rocks = usual.yard.squares().filter(square => usual.yard.ground(square) == :rock)
  for count in 0..=rocks.size {
    for kept in choices(rocks, count) {
      if keeping(usual, kept) is some(plain) { return plain }
    }
  }

  panic("the maker's puzzles are fair with all their rocks")
}

pub fn plain_or_usual(take usual: Puzzle, is_plain: Bool) -> Puzzle {
  claim if (old usual).shows_spare_ice() { result.shows_spare_ice() }

  if is_plain { make_plain(usual) } else { usual }
}
