// Builds a yard around a program's route.
import random { Rng }
import ./cards { Card }
import ./grades { Grade }
import ./walk { Walk }
import ./yard { Heading, Square, Yard, turned }

const slide_chance = 0.3
const longer_slide_chance = 0.45
const ice_percent = 26
const min_kennel_distance = 3

// A route over open ground, from square (0, 0). `is_icy` has each square that the dog touches.
data Trail { end: Square, is_icy: Map<Square, Bool> }

// Follows the cards, and chooses ice or grass for each square as the dog first comes to it.
fn blaze_trail(program: [Card], first_heading: Heading, edit rng: Rng) -> Trail? {
  var square = Square { column: 0, row: 0 }, heading = first_heading
  var is_icy = Map.of_pairs([(square, false)])
  for play in try cards.unroll(program) {
    match play.action {
      :turn(side) => heading = turned(heading, side)
      :step(count) => for _ in 0..count {
        var chance = slide_chance
        square = square.ahead(heading, 1)
        while is_icy.get_or_insert(square, rng.chance(chance)) {
          chance = longer_slide_chance
          square = square.ahead(heading, 1)
        }
      }
    }
  }

  Trail { end: square, is_icy }
}

// Returns a random shift that brings all these columns, or rows, inside the fence, if there is one.
fn shift_to_fit(lines: [Int], size: Int, edit rng: Rng) -> Int? {
  least = 0 - try lines.min()
  most = size - 1 - try lines.max()
  if least <= most { rng.between(least, most) } else { none }
}

fn fence_in(trail: Trail, heading: Heading, size: Int, edit rng: Rng) -> Yard? {
  squares = trail.is_icy.keys()
  column = try shift_to_fit(squares.map(square => square.column), size, edit rng)
  row = try shift_to_fit(squares.map(square => square.row), size, edit rng)
  start = Square { column, row }
  ice = trail.is_icy.filter_map((square, is_icy) => if is_icy { start.plus(square) } else { none })
  Yard { size, start, heading, kennel: start.plus(trail.end), ice }
}

// A good route slides enough, gets well away from the dog's square, and can be drawn clearly.
fn is_good_route(grade: Grade, yard: Yard, route: Walk) -> Bool {
  squares = route.squares()
  route.slides() >= grade.min_slides
    and yard.start.distance_to(yard.kennel) >= min_kennel_distance
    and squares.count(square => square == yard.kennel) == 1
    and not squares.has(yard.start)
    and not route.retraces()
}

// Lists the squares that can be changed without changing the route.
pub fn spare_squares(yard: Yard, route: Walk) -> List<Square> {
  used = route.squares() + [yard.start] + yard.rocks
  yard.squares().filter(square => not used.has(square))
}

// Adds a pond away from the route, and lets all the ice spread, so that it doesn't give the route
// away.
fn spread_ice(edit yard: Yard, route: Walk, edit rng: Rng) {
  var spare = spare_squares(yard, route)
  var weights = spare.map(_ => 1.0)
  while yard.ice.size * 100 < yard.size * yard.size * ice_percent {
    chosen = rng.weighted(weights) else return  // The ice is walled in. See NOTES.md.
    yard.ice.push(spare.remove(chosen))

    // Squares with more ice around them freeze sooner, which keeps the ponds round.
    weights = spare.map(square => F64(yard.ice.count(ice => ice.distance_to(square) == 1)).powi(3))
  }
}

// Adds a few rocks as scenery, so that those which block a repair later don't stand out.
fn scatter_rocks(edit yard: Yard, route: Walk, edit rng: Rng) {
  for _ in 0..yard.size - 3 {
    clearings = spare_squares(yard, route).filter(square => {
      yard.ground(square) == :grass and yard.rocks.all(other => other.distance_to(square) > 2)
    })

    yard.rocks.push(rng.choice(clearings) else return)
  }
}

// Returns a yard in which the program gets the dog home, or none if this try gave a poor route.
pub fn build_yard(grade: Grade, program: [Card], edit rng: Rng) -> Yard? {
  claim if result is some(built) { built.size == grade.yard_size }

  heading = Heading.all[rng.below(Heading.all.size)]
  trail = try blaze_trail(program, heading, edit rng)
  var yard = try fence_in(trail, heading, grade.yard_size, edit rng)
  route = try walk.run(yard, program)
  if not is_good_route(grade, yard, route) { return none }

  spread_ice(edit yard, route, edit rng)
  scatter_rocks(edit yard, route, edit rng)
  yard
}
