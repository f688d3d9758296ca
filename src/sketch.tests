// Lets a test write a yard as rows of text.
import ./yard { Heading, Square, Yard }

// `>` is the dog facing east, `K` the kennel, `~` ice, `#` a rock and `.` grass.
pub fn yard_of(rows: [Str]) -> Yard {
  corner = Square { column: 0, row: 0 }
  var yard = Yard { size: rows.size, start: corner, heading: :east, kennel: corner }
  for square in yard.squares() {
    match rows[square.row][square.column] {
      '>' => yard.start = square
      'K' => yard.kennel = square
      '~' => yard.ice.push(square)
      '#' => yard.rocks.push(square)
      else => {}
    }
  }

  yard
}

table dog_mark(heading: Heading) -> Str {
  :north => "^"
  :east  => ">"
  :south => "v"
  :west  => "<"
}

fn mark(yard: Yard, square: Square) -> Text {
  match yard.ground(square) {
    :grass if square == yard.start => dog_mark(yard.heading)
    :grass if square == yard.kennel => "K"
    :grass => "."
    :ice => "~"
    :rock | :fence => "#"
  }
}

// Writes a yard in the same marks, with `^`, `v` or `<` for a dog that faces another way.
pub fn rows_of(yard: Yard) -> List<Text> {
  List.filled_by(yard.size, row => {
    List.filled_by(yard.size, column => mark(yard, Square { column, row })).join("")
  })
}
