// How the dog moves. The maker, the search for repairs and the key all use this one rule.
import ./cards { Card }
import ./yard { Heading, Square, Yard, turned }

// The words that both sheets print for what `step_length` does.
pub const sliding_rule: List<Text> = [
  "A step onto ice slides the dog straight on to the first square with no ice.",
  "The whole slide counts as one step.",
]

// One step, with its slide if it has one. `play` counts the step and turn cards that were played
// before it, and `at` is the index of its own card.
pub data Step { play: Size, at: Size, from: Square, heading: Heading, length: Int }

// The square where the step lands, or that it crashes into.
pub fn Step.target(self) -> Square { @from.ahead(@heading, @length) }

// If the dog crashed, its last step is the one that did it, and `stop` is the square just before
// what it hit.
pub data Walk { steps: List<Step>, stop: Square, crashed: Bool }

pub spec fn follows_sliding_rule(yard: Yard, step: Step) -> Bool {
  step.length >= 1 and yard.ground(step.target()) != :ice and every passed in 1..step.length {
    yard.ground(step.from.ahead(step.heading, passed)) == :ice
  }
}

// The first step leaves the dog's square, and each other leaves the grass where the last landed.
pub spec fn is_unbroken(yard: Yard, steps: [Step]) -> Bool {
  (steps.size == 0 or steps[0].from == yard.start) and every i in 1..steps.size {
    steps[i].from == steps[i - 1].target() and yard.ground(steps[i].from) == :grass
  }
}

pub fn step_length(yard: Yard, from: Square, heading: Heading) -> Int {
  claim result >= 1 and yard.ground(from.ahead(heading, result)) != :ice
  claim every passed in 1..result { yard.ground(from.ahead(heading, passed)) == :ice }

  var length = 1
  while yard.ground(from.ahead(heading, length)) == :ice { length += 1 }
  length
}

// Plays the cards until they run out or the dog crashes. Returns none if they can't be played.
pub fn run(yard: Yard, program: [Card]) -> Walk? {
  claim (result is none) == (cards.unroll(program) is none)
  claim if result is some(walk) {
    every step in walk.steps { follows_sliding_rule(yard, step) }
  }

  claim if result is some(walk) { is_unbroken(yard, walk.steps) }
  claim if result is some(walk) {
    if walk.steps.last() is some(last) {
      walk.crashed == (yard.ground(last.target()) != :grass)
        and (walk.crashed or walk.stop == last.target())
    } else {
      not walk.crashed and walk.stop == yard.start
    }
  }

  plays = try cards.unroll(program)
  var steps = List<Step>(), square = yard.start, heading = yard.heading
  for index, play in plays {
    match play.action {
      :turn(side) => heading = turned(heading, side)
      :step(count) => for _ in 0..count {
        length = step_length(yard, square, heading)
        step = Step { play: index, at: play.at, from: square, heading, length }
        steps.push(step)
        if yard.ground(step.target()) != :grass {
          return Walk { steps, stop: square.ahead(heading, length - 1), crashed: true }
        }

        square = step.target()
      }
    }
  }

  Walk { steps, stop: square, crashed: false }
}

// The dog has to be on the kennel's square after the last card. Passing over it isn't enough.
pub fn gets_home(yard: Yard, program: [Card]) -> Bool {
  run(yard, program) is some(walk) and not walk.crashed and walk.stop == yard.kennel
}

// The first move is all of the first step card that's played.
pub fn Walk.crashes_on_first_move(self) -> Bool {
  @crashed and @steps.all(step => step.play == @steps[0].play)
}

pub fn Walk.slides(self) -> Int { @steps.count(step => step.length > 1) }

// Lists the squares that the dog enters or crashes into, in order.
pub fn Walk.squares(self) -> List<Square> {
  @steps.flat_map(step => List.filled_by(step.length, i => step.from.ahead(step.heading, i + 1)))
}

// Returns true if the dog goes between the same two squares twice, in either direction. Crossing
// its own track doesn't count.
pub fn Walk.retraces(self) -> Bool {
  first = @steps.first() else return false
  var crossed = Set<(Square, Square)>(), from = first.from
  for to in @squares() {
    if crossed.has((from, to)) or crossed.has((to, from)) { return true }
    crossed.add((from, to))
    from = to
  }

  false
}
