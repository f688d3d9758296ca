// Makes up a row of cards, and the faults that could be hidden in it.
import random { Rng }
import ./cards { Card, Swap, swapped }
import ./grades { Grade }
import ./puzzle { all_swaps }

// Returns true if a person might have written this: the dog never turns twice or plays three step
// cards in a row, and it ends on a step. A spoiled program has to pass too, or a reader could spot
// the fault without following the dog.
pub fn looks_sensible(program: [Card]) -> Bool {
  plays = cards.unroll(program) else return false
  var turns_in_a_row = 0, steps_in_a_row = 0
  for play in plays {
    turns_in_a_row = if play.action is :turn(_) { turns_in_a_row + 1 } else { 0 }
    steps_in_a_row = if play.action is :step(_) { steps_in_a_row + 1 } else { 0 }
    if turns_in_a_row > 1 or steps_in_a_row > 2 { return false }
  }

  steps_in_a_row > 0
}

fn suits(grade: Grade, program: [Card]) -> Bool {
  looks_sensible(program)
    and program.count(card => card is :repeat(_, _)) == grade.repeats
    and not program.any(card => card is :repeat(_, span) and span > grade.max_span)
}

// Steps and turns mostly alternate. Two steps sometimes come together, so that a pair of them
// isn't a sure sign of the fault.
fn card_after(previous: Card?, edit rng: Rng) -> Card {
  turn_chance = match previous {
    none => 0.3
    some(:step(_)) => 0.85
    some(_) => 0.0
  }

  if not rng.chance(turn_chance) { return :step(rng.between(1, 3)) }
  :turn(if rng.chance(0.5) { :left } else { :right })
}

pub fn invent(grade: Grade, edit rng: Rng) -> List<Card> {
  claim result.size == grade.cards

  loop {
    var program = List<Card>()
    for _ in 0..grade.cards - grade.repeats { program.push(card_after(program.last(), edit rng)) }
    for _ in 0..grade.repeats {
      at = rng.below(program.size)
      program.insert(at, :repeat(rng.between(2, 4), rng.between(2, grade.max_span)))
    }

    if suits(grade, program) { return program }
  }
}

// Lists the ways to spoil one card that leave a program fit for the grade.
pub fn faults(grade: Grade, program: [Card]) -> List<Swap> {
  all_swaps(program.size)
    .filter(fault => fault.card != program[fault.at] and suits(grade, swapped(program, fault)))
}
