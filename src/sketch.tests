// Lets a test write a yard as rows of text.
import ./yard { Square, Yard }

// `>` is the dog facing east, `K` the kennel, `~` ice, `#` an obstacle and `.` grass.
pub fn yard_of(rows: [Str]) -> Yard {
  corner = Square { column: 0, row: 0 }
  var yard = Yard { size: rows.size, start: corner, heading: :east, kennel: corner }
  for square in yard.squares() {
    match rows[square.row][square.column] {
      '>' => yard.start = square
      'K' => yard.kennel = square
      '~' => yard.ice.push(square)
      '#' => yard.obstacles.push(square)
      else => {}
    }
  }

  yard
}
