// How the dog moves. The maker, the search for repairs and the key all use this one rule.
import ./cards { Card, Play }
import ./yard { Heading, Square, Yard, turned }

// The words that both sheets print for what `step_length` does.
pub const sliding_rule: List<Text> = [
  "A step onto ice slides the dog straight on to the first square with no ice.",
  "The whole slide counts as one step.",
]

// One step, with its slide if it has one. `play` counts the step and turn cards that were played
// before it, and `at` is the index of its own card.
pub data Step { play: Size, at: Size, from: Square, heading: Heading, length: Int }

// The square where the step lands, or that it crashes into.
pub fn Step.target(self) -> Square { @from.ahead(@heading, @length) }

// If the dog crashed, its last step is the one that did it, and `stop` is the square just before
// what it hit.
pub data Walk { steps: List<Step>, stop: Square, crashed: Bool }

spec fn follows_sliding_rule(yard: Yard, step: Step) -> Bool {
  step.length >= 1 and yard.ground(step.target()) != :ice and every passed in 1..step.length {
    yard.ground(step.from.ahead(step.heading, passed)) == :ice
  }
}

// The first step leaves the dog's square, and each other leaves the grass where the last landed.
pub spec fn is_unbroken(yard: Yard, steps: [Step]) -> Bool {
  (steps.size == 0 or steps[0].from == yard.start) and every i in 1..steps.size {
    steps[i].from == steps[i - 1].target() and yard.ground(steps[i].from) == :grass
  }
}

spec fn heading_after(first: Heading, plays: [Play]) -> Heading {
  last = plays.last() else return first
  before = heading_after(first, plays[..plays.size - 1])
  if last.action is :turn(side) { turned(before, side) } else { before }
}

pub spec fn steps_in(plays: [Play]) -> Int {
  plays.sum(play => if play.action is :step(count) { Int(count) } else { 0 })
}

// The step at `index` in a walk is one of those that its card asks for, and goes the way that the
// turns before that card have left the dog facing.
spec fn obeys_its_card(yard: Yard, plays: [Play], index: Int, step: Step) -> Bool {
  step.play < plays.size
    and step.at == plays[step.play].at
    and step.heading == heading_after(yard.heading, plays[..step.play])
    and steps_in(plays[..step.play]) <= index < steps_in(plays[..step.play + 1])
}

// A walk crashes just when its last step meets a rock or the fence, and then stops a square short.
spec fn ends_with_last_step(yard: Yard, walk: Walk) -> Bool {
  last = walk.steps.last() else return not walk.crashed and walk.stop == yard.start
  walk.crashed == (yard.ground(last.target()) != :grass)
    and walk.stop
      == if walk.crashed { last.from.ahead(last.heading, last.length - 1) } else { last.target() }
}

// All that the printed rules say about a walk.
pub spec fn follows_rules(yard: Yard, plays: [Play], walk: Walk) -> Bool {
  (every index, step in walk.steps { obeys_its_card(yard, plays, index, step) })
    and (walk.crashed or walk.steps.size == steps_in(plays))
    and (every step in walk.steps { follows_sliding_rule(yard, step) })
    and is_unbroken(yard, walk.steps)
    and ends_with_last_step(yard, walk)
}

// The rules leave nothing open, so there's just one way to follow them.
pub proof fn rules_allow_one_walk(yard: Yard, plays: [Play], a: Walk, b: Walk) {
  require follows_rules(yard, plays, a), follows_rules(yard, plays, b)
  claim a == b

  prove every i in 0..min(a.steps.size, b.steps.size) { a.steps[i] == b.steps[i] } by {
    rules_allow_one_step(yard, plays, a, b, i)
  }

  prove a.steps.size == b.steps.size
}

proof fn rules_allow_one_step(yard: Yard, plays: [Play], a: Walk, b: Walk, index: Int) {
  require follows_rules(yard, plays, a), follows_rules(yard, plays, b)
  require 0 <= index < min(a.steps.size, b.steps.size)
  decreases index
  claim a.steps[index] == b.steps[index]

  if index > 0 { rules_allow_one_step(yard, plays, a, b, index - 1) }
  prove a.steps[index].from == b.steps[index].from
  prove a.steps[index].play == b.steps[index].play

  // Otherwise the longer step would slide over the square where the shorter found no ice.
  prove a.steps[index].length == b.steps[index].length
}

pub fn step_length(yard: Yard, from: Square, heading: Heading) -> Int {
  claim result >= 1 and yard.ground(from.ahead(heading, result)) != :ice
  claim every passed in 1..result { yard.ground(from.ahead(heading, passed)) == :ice }

  var length = 1
  while yard.ground(from.ahead(heading, length)) == :ice { length += 1 }
  length
}

// Plays the cards until they run out or the dog crashes. Returns none if they can't be played.
pub fn run(yard: Yard, program: [Card]) -> Walk? {
  claim (result is not none) == cards.is_playable(program)
  claim if result is some(walk) {
    cards.unroll(program) is some(plays) and follows_rules(yard, plays, walk)
  }

  plays = try cards.unroll(program)
  var steps = List<Step>(), square = yard.start, heading = yard.heading
  for index, play in plays {
    invariant heading == heading_after(yard.heading, plays[..index])
    invariant steps.size == steps_in(plays[..index])

    match play.action {
      :turn(side) => heading = turned(heading, side)
      :step(count) => for taken in 0..count {
        invariant steps.size == steps_in(plays[..index]) + taken
        invariant every i, earlier in steps { obeys_its_card(yard, plays, i, earlier) }

        length = step_length(yard, square, heading)
        step = Step { play: index, at: play.at, from: square, heading, length }
        steps.push(step)
        if yard.ground(step.target()) != :grass {
          return Walk { steps, stop: square.ahead(heading, length - 1), crashed: true }
        }

        square = step.target()
      }
    }
  }

  Walk { steps, stop: square, crashed: false }
}

// The dog has to be on the kennel's square after the last card. Passing over it isn't enough.
pub fn gets_home(yard: Yard, program: [Card]) -> Bool {
  claim if result { cards.is_playable(program) }

  // Anyone who follows the rules gets the same answer.
  claim every theirs: Walk {
    if cards.unroll(program) is some(plays) and follows_rules(yard, plays, theirs) {
      result == (not theirs.crashed and theirs.stop == yard.kennel)
    }
  } by {
    if cards.unroll(program) is some(plays) and run(yard, program) is some(ours) {
      rules_allow_one_walk(yard, plays, ours, theirs)
    }
  }

  run(yard, program) is some(walk) and not walk.crashed and walk.stop == yard.kennel
}

// The first move is all of the first step card that's played.
pub spec fn steps_in_first_move(plays: [Play]) -> Int {
  first = plays.find_where(play => play.action is :step(_)) else return 0
  if plays[first].action is :step(count) { count } else { 0 }
}

// Each step of the first move is taken, and lands on grass.
pub spec fn survives_first_move(yard: Yard, plays: [Play], walk: Walk) -> Bool {
  every i in 0..steps_in_first_move(plays) {
    walk.steps.get(i) is some(step) and yard.ground(step.target()) == :grass
  }
}

proof fn first_move_is_one_play(yard: Yard, plays: [Play], walk: Walk, index: Int) {
  require follows_rules(yard, plays, walk), 0 <= index < walk.steps.size
  claim (walk.steps[index].play == walk.steps[0].play) == (index < steps_in_first_move(plays))
}

pub fn Walk.crashes_on_first_move(self) -> Bool {
  claim every yard: Yard, plays: List<Play> {
    if follows_rules(yard, plays, self) { result == not survives_first_move(yard, plays, self) }
  } by {
    if follows_rules(yard, plays, self) {
      prove every i in 0..@steps.size {
        (@steps[i].play == @steps[0].play) == (i < steps_in_first_move(plays))
      } by {
        first_move_is_one_play(yard, plays, self, i)
      }
    }
  }

  @crashed and @steps.all(step => step.play == @steps[0].play)
}

pub fn Walk.slides(self) -> Int {
  claim (result > 0) == any step in @steps { step.length > 1 }

  @steps.count(step => step.length > 1)
}

// Lists the squares that the dog enters or crashes into, in order.
pub fn Walk.squares(self) -> List<Square> {
  @steps.flat_map(step => List.filled_by(step.length, i => step.from.ahead(step.heading, i + 1)))
}

// Returns true if the dog goes between the same two squares twice, in either direction. Crossing
// its own track doesn't count.
pub fn Walk.retraces(self) -> Bool {
  first = @steps.first() else return false
  var crossed = Set<(Square, Square)>(), from = first.from
  for to in @squares() {
    if crossed.has((from, to)) or crossed.has((to, from)) { return true }
    crossed.add((from, to))
    from = to
  }

  false
}
