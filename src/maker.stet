// Makes a puzzle: a program, a yard around its route, one spoiled card, and rocks in the way of
// every other repair.
import random { Rng }
import ./cards { Card, Swap, swapped }
import ./grades { Grade }
import ./landscape
import ./programs
import ./puzzle { Puzzle, all_swaps }
import ./walk { Walk }
import ./yard { Yard }

// Many yards are tried for each program, or the programs with short routes would crowd out the
// rest.
const yards_per_program = 40

// Returns the walks of the other swaps that leave the dog at the kennel. That includes those that
// crash there, since a child could fairly say that the dog got home.
pub fn rival_walks(yard: Yard, printed: [Card], repair: Swap) -> List<Walk> {
  all_swaps(printed.size)
    .filter(change => change != repair)
    .filter_map(change => walk.run(yard, swapped(printed, change)))
    .filter(rival => rival.stop == yard.kennel)
}

// Adds rocks off the route until no rival is left, each where it stops the most. Returns false
// if a rival keeps to the route's own squares, and so can't be stopped.
fn block_rivals(edit yard: Yard, printed: [Card], repair: Swap, edit rng: Rng) -> Bool {
  route = walk.run(yard, swapped(printed, repair)) else panic("the right cards can be played")
  loop {
    rivals = rival_walks(yard, printed, repair).map(rival => rival.squares())
    if rivals.is_empty() { return true }

    var spots = landscape.spare_squares(yard, route)
    spots.retain(spot => rivals.any(rival => rival.has(spot)))
    rng.shuffle(edit spots)
    best = spots.max_by(spot => rivals.count(rival => rival.has(spot))) else return false
    yard.rocks.push(best)
  }
}

// The failed walk keeps off the kennel, so that it plainly fails, and can be drawn clearly.
fn fails_plainly(made: Puzzle) -> Bool {
  failed = made.failed_walk()
  not failed.squares().has(made.yard.kennel) and not failed.retraces()
}

fn spoil(grade: Grade, take yard: Yard, program: [Card], edit rng: Rng) -> Puzzle? {
  claim if result is some(made) {
    made.grade == grade
      and made.yard.size == (old yard).size
      and made.printed.size == program.size
      and made.corrected_walk().slides() >= grade.min_slides
  }

  fault = try rng.choice(programs.faults(grade, program))
  printed = swapped(program, fault)
  repair = Swap { at: fault.at, card: program[fault.at] }
  if not block_rivals(edit yard, printed, repair, edit rng) { return none }

  made = try Puzzle.of(grade, yard, printed)

  // The route's slides were counted before the scenery and the rocks went in.
  if made.corrected_walk().slides() < grade.min_slides { return none }
  if fails_plainly(made) { made } else { none }
}

pub fn make(grade: Grade, seed: u64) -> Puzzle uses nothing {
  claim result.grade == grade
  claim result.yard.size == grade.yard_size and result.printed.size == grade.cards
  claim result.corrected_walk().slides() >= grade.min_slides

  // Whatever the table of grades asks for, the way home has a slide.
  claim any step in result.corrected_walk().steps { step.length > 1 }

  var rng = random.stream(seed, Int(grade))
  loop {
    program = programs.invent(grade, edit rng)
    for _ in 0..yards_per_program {
      yard = landscape.build_yard(grade, program, edit rng) else continue
      if spoil(grade, yard, program, edit rng) is some(made) { return made }
    }
  }
}
