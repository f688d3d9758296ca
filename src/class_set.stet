// Chooses the puzzles of a class set, and puts them in order.
import ./cards { Kind, kind_of }
import ./counts { Counts }
import ./grades { Grade }
import ./maker
import ./puzzle { Puzzle }

// `fault` is the kind of card that has to be the wrong one, as printed.
pub data Request { counts: Counts, first_seed: u64, fault: Kind? = none }

// A puzzle, with the seed that makes it again.
pub type Pick { pub readonly seed: u64, pub readonly puzzle: Puzzle }

// Returns true if `made` may join the puzzles of its grade that are already taken.
fn is_wanted(request: Request, made: Puzzle, taken: [Pick]) -> Bool {
  at = made.repair.at
  most_per_answer = request.counts.of_grade(made.grade).ceil_div(3)
  (request.fault is none or request.fault == kind_of(made.printed[at]))
    and taken.all(pick => pick.puzzle.printed != made.printed)
    and taken.count(pick => pick.puzzle.repair.at == at) < most_per_answer
    and made.shows_spare_ice()
}

// This only ends because each kind of fault turns up in at least three places, with many rows of
// cards for each. An easy REPEAT has just three.
fn choose_grade(request: Request, grade: Grade) -> List<Pick> {
  var taken = List<Pick>(), seed = request.first_seed
  while taken.size < request.counts.of_grade(grade) {
    made = maker.make(grade, seed)
    if is_wanted(request, made, taken) { taken.push(Pick { seed, puzzle: made }) }
    seed = seed +% 1
  }

  taken.sort_by(pick => pick.puzzle.corrected_walk().steps.size)
  taken
}

// Each grade has its own number of cards, so no two grades can share a row.
pub fn choose(request: Request) -> List<Pick> uses nothing {
  Grade.all.flat_map(grade => choose_grade(request, grade))
}
