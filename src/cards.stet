// The instruction cards, and the order in which a row of them is played.

pub type Side = left | right
pub type StepCount = Int where 1 <= it <= 3
pub type Times = Int where 2 <= it <= 4
pub type Span = Int where 2 <= it <= 4

pub type Card =
  | step(StepCount)
  | turn(Side)
  | repeat(times: Times, span: Span)  // Plays the next `span` cards `times` times in all.

pub type Kind = step | turn | repeat

pub table kind_of(card: Card) -> Kind {
  :step(_)      => :step
  :turn(_)      => :turn
  :repeat(_, _) => :repeat
}

// Every card that there is, and so every card that a reader may swap in.
pub const deck: List<Card> = [
  :step(1),
  :step(2),
  :step(3),
  :turn(:left),
  :turn(:right),
  :repeat(2, 2),
  :repeat(3, 2),
  :repeat(4, 2),
  :repeat(2, 3),
  :repeat(3, 3),
  :repeat(4, 3),
  :repeat(2, 4),
  :repeat(3, 4),
  :repeat(4, 4),
]

claim every card: Card { deck.has(card) }

// Puts `card` in place of the one at index `at`.
pub data Swap { at: Size, card: Card }

pub fn swapped(program: [Card], change: Swap) -> List<Card> {
  require change.at < program.size
  claim result.size == program.size
  claim every at, card in result {
    card == if at == change.at { change.card } else { program[at] }
  }

  var changed = copy program
  changed[change.at] = change.card
  changed
}

pub type Action = step(StepCount) | turn(Side)

// One playing of the card at index `at`.
pub data Play { at: Size, action: Action }

fn play_of(program: [Card], at: Size) -> Play? {
  match try program.get(at) {
    :step(count) => Play { at, action: :step(count) }
    :turn(side) => Play { at, action: :turn(side) }
    :repeat(_, _) => none
  }
}

// No repeat holds another, or reaches past the last card.
pub spec fn is_playable(program: [Card]) -> Bool {
  every at in 0..program.size { has_room(program, at) }
}

spec fn has_room(program: [Card], at: Int) -> Bool {
  some(:repeat(_, span)) = program.get(at) else return true
  at + span < program.size
    and every held in at + 1..=at + span { program[held] is not :repeat(_, _) }
}

spec fn repeated(indexes: [Int], times: Int) -> [Int] {
  claim times <= 0 or every index in indexes { result.has(index) }

  if times <= 0 { [] } else { repeated(indexes, times - 1) + indexes }
}

// The indexes of the cards from `at` on, in the order that they're played.
spec fn playing_order(program: [Card], at: Int) -> [Int] {
  decreases program.size - at
  claim at < 0
    or every later in at..program.size { program[later] is :repeat(_, _) or result.has(later) }

  match program.get(at) {
    none => []
    some(:repeat(times, span)) => {
      after = at + 1 + span
      repeated(range_list(at + 1, after), times) + playing_order(program, after)
    }
    some(_) => [at] + playing_order(program, at + 1)
  }
}

spec fn does_as_card_says(program: [Card], play: Play) -> Bool {
  match play.action {
    :step(count) => program.get(play.at) == Card.step(count)
    :turn(side) => program.get(play.at) == Card.turn(side)
  }
}

spec fn indexes_of(plays: [Play]) -> [Int] { plays.map(play => Int(play.at)) }

// Returns what the dog does, in order, with each repeat written out. Returns none if the program
// can't be played, because a repeat holds another or reaches past the last card.
pub fn unroll(program: [Card]) -> List<Play>? {
  claim (result is not none) == is_playable(program)
  claim if result is some(plays) { indexes_of(plays) == playing_order(program, 0) }
  claim if result is some(plays) {
    every play in plays { does_as_card_says(program, play) }
  }

  // No step or turn card is skipped.
  claim if result is some(plays) {
    every at, card in program { card is :repeat(_, _) or indexes_of(plays).has(at) }
  }

  var plays = List<Play>(), at: Size = 0
  while at < program.size {
    invariant indexes_of(plays) + playing_order(program, at) == playing_order(program, 0)

    if program[at] is :repeat(times, span) {
      spec before = indexes_of(plays)
      spec held = range_list(at + 1, at + 1 + span)
      for round in 0..times {
        invariant indexes_of(plays) == before + repeated(held, round)
        invariant round == 0 or has_room(program, at)

        for offset in 1..=span {
          invariant indexes_of(plays)
            == before + repeated(held, round) + range_list(at + 1, at + offset)
          invariant at + offset <= program.size
            and every i in at + 1..at + offset { program[i] is not :repeat(_, _) }

          plays.push(try play_of(program, at + offset))
        }
      }

      at += span + 1
    } else {
      plays.push(try play_of(program, at))
      at += 1
    }
  }

  plays
}
