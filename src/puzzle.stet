// What makes a yard and a row of cards a puzzle. The sheets are drawn only from a Puzzle, and only
// `Puzzle.of` can build one, so the maker's search needs no proof of its own.
import ./cards { Card, Swap, deck, swapped }
import ./grades { Grade }
import ./walk { Walk, gets_home }
import ./yard { Yard }

pub type Puzzle {
  pub readonly grade: Grade,
  pub readonly yard: Yard,
  pub readonly printed: List<Card>,
  pub readonly repair: Swap,
  pub readonly is_plain: Bool,  // The yard has been cleared of the rocks that it doesn't need.
}
  // The printed program can be played, and fails.
  claim cards.is_playable(@printed) and not gets_home(@yard, @printed)
  // The key's repair works.
  claim @repair.at < @printed.size and gets_home(@yard, swapped(@printed, @repair))
  // No other card, in any place, does.
  claim every other: Swap {
    if other.at < @printed.size and gets_home(@yard, swapped(@printed, other)) { other == @repair }
  }
  // Only an easy puzzle can crash on its first move. In any other, all of that move lands on grass.
  claim @grade == :easy
    or (cards.unroll(@printed) is some(plays)
      and walk.run(@yard, @printed) is some(failed)
      and walk.survives_first_move(@yard, plays, failed))

pub fn is_repair(yard: Yard, program: [Card], change: Swap) -> Bool {
  gets_home(yard, swapped(program, change))
}

// Lists each way to put a card of the deck in one of `places` places.
pub fn all_swaps(places: Size) -> List<Swap> {
  claim every change: Swap { result.has(change) == (change.at < places) }

  var swaps = List<Swap>()
  for at in 0..places { swaps.append(deck.map(card => Swap { at, card })) }

  swaps
}

// Returns none unless these keep all of a Puzzle's rules.
pub fn Puzzle.of(grade: Grade, yard: Yard, printed: [Card], is_plain: Bool = false) -> Puzzle? {
  claim if result is some(made) {
    made.grade == grade
      and made.yard == yard
      and made.printed == printed
      and made.is_plain == is_plain
  }

  failed = try walk.run(yard, printed)
  if gets_home(yard, printed) { return none }
  if grade != :easy and failed.crashes_on_first_move() { return none }

  repairs = all_swaps(printed.size).filter(change => is_repair(yard, printed, change))
  [repair] = repairs else return none
  Puzzle { grade, yard, printed, repair, is_plain }
}

pub fn Puzzle.corrected(self) -> List<Card> { swapped(@printed, @repair) }

pub fn Puzzle.failed_walk(self) -> Walk {
  claim result.crashed or result.stop != @yard.kennel
  claim cards.unroll(@printed) is some(plays) and walk.follows_rules(@yard, plays, result)

  walk.run(@yard, @printed) else panic("a puzzle's cards can be played")
}

pub fn Puzzle.corrected_walk(self) -> Walk {
  claim not result.crashed and result.stop == @yard.kennel
  claim cards.unroll(swapped(@printed, @repair)) is some(plays)
    and walk.follows_rules(@yard, plays, result)

  // The key never shows the dog getting home through a rock or the fence.
  claim every step in result.steps { @yard.ground(step.target()) == :grass }

  walk.run(@yard, @corrected()) else panic("a repaired puzzle's cards can be played")
}

// Without any such ice, the yard gives its route away. Ice under a rock doesn't show.
pub fn Puzzle.shows_spare_ice(self) -> Bool {
  route = @corrected_walk().squares()
  @yard.ice.any(square => @yard.ground(square) == :ice and not route.has(square))
}
