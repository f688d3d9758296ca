// The instruction cards, and the order in which a row of them is played.

pub type Side = left | right
pub type StepCount = Int where 1 <= it <= 3
pub type Times = Int where 2 <= it <= 4
pub type Span = Int where 2 <= it <= 4

pub type Card =
  | step(StepCount)
  | turn(Side)
  | repeat(times: Times, span: Span)  // Plays the next `span` cards `times` times in all.

// Every card that there is, and so every card that a reader may swap in.
pub const deck: List<Card> = [
  :step(1),
  :step(2),
  :step(3),
  :turn(:left),
  :turn(:right),
  :repeat(2, 2),
  :repeat(3, 2),
  :repeat(4, 2),
  :repeat(2, 3),
  :repeat(3, 3),
  :repeat(4, 3),
  :repeat(2, 4),
  :repeat(3, 4),
  :repeat(4, 4),
]

claim every card: Card { deck.has(card) }

// Puts `card` in place of the one at index `at`.
pub data Swap { at: Size, card: Card }

pub fn swapped(program: [Card], change: Swap) -> List<Card> {
  require change.at < program.size
  claim result.size == program.size
  claim every at, card in result {
    card == if at == change.at { change.card } else { program[at] }
  }

  var changed = copy program
  changed[change.at] = change.card
  changed
}

pub type Action = step(StepCount) | turn(Side)

// One playing of the card at index `at`.
pub data Play { at: Size, action: Action }

fn play_of(program: [Card], at: Size) -> Play? {
  match try program.get(at) {
    :step(count) => Play { at, action: :step(count) }
    :turn(side) => Play { at, action: :turn(side) }
    :repeat(_, _) => none
  }
}

// Returns what the dog does, in order, with each repeat written out. Returns none if the program
// can't be played, because a repeat holds another or reaches past the last card.
pub fn unroll(program: [Card]) -> List<Play>? {
  var plays = List<Play>(), at: Size = 0
  while at < program.size {
    if program[at] is :repeat(times, span) {
      for _ in 0..times {
        for offset in 1..=span { plays.push(try play_of(program, at + offset)) }
      }

      at += span + 1
    } else {
      plays.push(try play_of(program, at))
      at += 1
    }
  }

  plays
}
