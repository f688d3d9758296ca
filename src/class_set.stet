// Chooses the puzzles of a class set, and puts them in order.
import ./cards { Card, Kind, kind_of }
import ./counts { Counts }
import ./grades { Grade }
import ./maker
import ./puzzle { Puzzle }

// `fault` is the kind of card that has to be the wrong one, as printed.
pub data Request { counts: Counts, first_seed: u64, fault: Kind? = none }

// A puzzle, with the seed that makes it again.
pub type Pick { pub readonly seed: u64, pub readonly puzzle: Puzzle }
  claim @puzzle == maker.make(@puzzle.grade, @seed)

spec fn has_fault(made: Puzzle, fault: Kind?) -> Bool {
  wrong = made.printed.get(made.repair.at) else return false
  match fault {
    none => true
    some(:step) => wrong is :step(_)
    some(:turn) => wrong is :turn(_)
    some(:repeat) => wrong is :repeat(_, _)
  }
}

spec fn rows_differ(picks: [Pick]) -> Bool {
  every row: List<Card> { picks.count(pick => pick.puzzle.printed == row) <= 1 }
}

// Returns true if `made` may join the puzzles of its grade that are already taken.
fn is_wanted(request: Request, made: Puzzle, taken: [Pick]) -> Bool {
  at = made.repair.at
  most_per_answer = request.counts.of_grade(made.grade).ceil_div(3)
  (request.fault is none or request.fault == kind_of(made.printed[at]))
    and taken.all(pick => pick.puzzle.printed != made.printed)
    and taken.count(pick => pick.puzzle.repair.at == at) < most_per_answer
    and made.shows_spare_ice()
}

// This only ends because each kind of fault turns up in at least three places, with many rows of
// cards for each. An easy REPEAT has just three.
fn choose_grade(request: Request, grade: Grade) -> List<Pick> {
  claim result.size == request.counts.of_grade(grade)
  claim every pick in result {
    pick.puzzle.grade == grade
      and pick.puzzle.printed.size == grade.cards
      and has_fault(pick.puzzle, request.fault)
  }

  claim rows_differ(result)
  claim every at: Int {
    3 * result.count(pick => pick.puzzle.repair.at == at) < result.size + 3
  }

  var taken = List<Pick>(), seed = request.first_seed
  while taken.size < request.counts.of_grade(grade) {
    invariant every at: Int {
      3 * taken.count(pick => pick.puzzle.repair.at == at) < request.counts.of_grade(grade) + 3
    }

    made = maker.make(grade, seed)
    if is_wanted(request, made, taken) { taken.push(Pick { seed, puzzle: made }) }
    seed = seed +% 1
  }

  taken.sort_by(pick => pick.puzzle.corrected_walk().steps.size)
  taken
}

proof fn counts_in_one_grade(picks: [Pick], own: Grade) {
  require every pick in picks {
    pick.puzzle.grade == own and pick.puzzle.printed.size == own.cards
  }

  claim every grade: Grade {
    picks.count(pick => pick.puzzle.grade == grade) == if grade == own { picks.size } else { 0 }
  }

  claim every grade: Grade, at: Int {
    picks.count(pick => pick.puzzle.grade == grade and pick.puzzle.repair.at == at)
      == if grade == own { picks.count(pick => pick.puzzle.repair.at == at) } else { 0 }
  }

  // Each grade has its own number of cards, so no two grades can share a row.
  claim every row: List<Card> {
    row.size == own.cards or picks.count(pick => pick.puzzle.printed == row) == 0
  }
}

pub fn choose(request: Request) -> List<Pick> uses nothing {
  claim every grade: Grade {
    result.count(pick => pick.puzzle.grade == grade) == request.counts.of_grade(grade)
  }

  claim every pick in result { has_fault(pick.puzzle, request.fault) }
  claim rows_differ(result)

  // A child who gives the same card number for every sheet of a grade is right for a third of them
  // at most, rounded up.
  claim every grade: Grade, at: Int {
    3 * result.count(pick => pick.puzzle.grade == grade and pick.puzzle.repair.at == at)
      < request.counts.of_grade(grade) + 3
  }

  easy = choose_grade(request, :easy)
  medium = choose_grade(request, :medium)
  hard = choose_grade(request, :hard)
  proof counts_in_one_grade(easy, :easy)
  proof counts_in_one_grade(medium, :medium)
  proof counts_in_one_grade(hard, :hard)
  easy + medium + hard
}
