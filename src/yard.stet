// The fenced grid that the dog walks in.
import ./cards { Side }

// Rows count down the page, so north is a step to the row before.
pub table Heading | across: Int | down: Int {
  north           | 0           | -1
  east            | 1           | 0
  south           | 0           | 1
  west            | -1          | 0
}

pub table turned(heading: Heading, side: Side) -> Heading {
  :north | :left  => :west
  :west  | :left  => :south
  :south | :left  => :east
  :east  | :left  => :north
  :north | :right => :east
  :east  | :right => :south
  :south | :right => :west
  :west  | :right => :north
}

// On the page, a right turn is a quarter turn clockwise, and a left turn undoes it.
claim every heading: Heading {
  turned(heading, :right).across == -heading.down and turned(heading, :right).down == heading.across
}

claim every heading: Heading { turned(turned(heading, :right), :left) == heading }

pub data Square { column: Int, row: Int }

pub fn Square.ahead(self, heading: Heading, distance: Int) -> Square {
  claim match heading {
    :north => result.column == @column and result.row == @row - distance
    :east => result.row == @row and result.column == @column + distance
    :south => result.column == @column and result.row == @row + distance
    :west => result.row == @row and result.column == @column - distance
  }

  Square { column: @column + heading.across * distance, row: @row + heading.down * distance }
}

pub fn Square.plus(self, offset: Square) -> Square {
  Square { column: @column + offset.column, row: @row + offset.row }
}

pub fn Square.distance_to(self, other: Square) -> Int {
  (@column - other.column).abs() + (@row - other.row).abs()
}

// A rock is what SPEC.md calls an obstacle.
pub type Ground = grass | ice | rock | fence

pub data Yard {
  size: Int,  // The number of squares along each side.
  start: Square,
  heading: Heading,
  kennel: Square,
  ice: List<Square> = [],
  rocks: List<Square> = [],
}

pub fn Yard.ground(self, square: Square) -> Ground {
  claim (result == :fence)
    == (min(square.column, square.row) < 0 or max(square.column, square.row) >= @size)
  claim result == :fence or (result == :rock) == @rocks.has(square)
  claim result is :fence | :rock or (result == :ice) == @ice.has(square)

  if not (0 <= square.column < @size and 0 <= square.row < @size) { return :fence }
  if @rocks.has(square) { return :rock }
  if @ice.has(square) { :ice } else { :grass }
}

// Lists the squares inside the fence, a row at a time.
pub fn Yard.squares(self) -> List<Square> {
  var squares = List<Square>()
  for row in 0..@size {
    for column in 0..@size { squares.push(Square { column, row }) }
  }

  squares
}
