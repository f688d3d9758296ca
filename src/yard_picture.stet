// Draws a yard. Its top left corner is at (0, 0), and each square is 100 units wide.
import markup
import ./art
import ./yard { Heading, Square, Yard }

pub const square_size = 100

// The size of a label or a card number, in the yard's units, unless that would print too small.
const usual_text_size = 26

// No words may print smaller than this, which is in hundredths of the page's units.
const eight_points = 1255

table degrees(heading: Heading) -> Int {
  :east  => 0
  :south => 90
  :west  => 180
  :north => 270
}

// Turns a picture that points east.
pub fn facing(heading: Heading, picture: Html) -> Html {
  "<g transform='rotate({degrees(heading)})'>{picture}</g>"
}

fn center(line: Int) -> Int { line * square_size + square_size / 2 }

pub fn on_square(square: Square, kind: Str, picture: Html) -> Html {
  (x, y) = (center(square.column), center(square.row))
  "<g class='{kind}' transform='translate({x} {y})'>{picture}</g>\n"
}

fn column_name(column: Int) -> Text { "{Char(u8('A' + column))}" }

// Returns a name such as C4, from the letters and numbers along the fence.
pub fn square_name(square: Square) -> Text { "{column_name(square.column)}{square.row + 1}" }

pub fn tile(yard: Yard, square: Square) -> Html {
  has_tuft = (square.column + 2 * square.row) % 5 == 0
  match yard.ground(square) {
    :grass if has_tuft => on_square(square, "grass", "{art.grass}{art.tuft}")
    :grass => on_square(square, "grass", art.grass)
    :ice => on_square(square, "ice", art.ice)
    :rock => on_square(square, "rock", "{art.grass}{art.rock}")
    :fence => panic("only squares inside the fence are drawn")
  }
}

pub fn dog(yard: Yard) -> Html {
  on_square(yard.start, "dog", "{facing(yard.heading, art.pointer)}{art.dog}")
}

// Returns a size in the yard's units that's at least `least_on_page`, in hundredths of the page's
// units, once the yard has been shrunk to `width`.
fn text_size(yard: Yard, width: Int, least_on_page: Int) -> Int {
  max(usual_text_size, (least_on_page * yard.size * square_size).ceil_div(100 * width))
}

// The labels have room beyond the fence, so they go up to a whole unit of the page.
fn label_size(yard: Yard, width: Int) -> Int { text_size(yard, width, eight_points.round_up(100)) }

// The numbers on a walk have no room to spare. Their size is even, since a disc is built on half.
pub fn card_number_size(yard: Yard, width: Int) -> Int {
  text_size(yard, width, eight_points).round_up(2)
}

fn fence(size: Int, label_size: Int) -> Html {
  side = size * square_size + 16
  var parts = List<Html>()
  parts.push("""
    <rect x="-8" y="-8" width="{side}" height="{side}" fill="none" stroke="#9a6b3f" stroke-width="12"/>
    """)
  for post in 0..=size {
    along = if post == 0 { -8 } else if post == size { side - 8 } else { post * square_size }
    for (x, y) in [(along, -8), (along, side - 8), (-8, along), (side - 8, along)] {
      parts.push("<circle cx='{x}' cy='{y}' r='10' fill='#6b4526'/>")
    }
  }

  // A larger label grows away from the fence, so that a crash's burst doesn't reach it.
  (half_width, half_height) = (label_size / 3, label_size.ceil_div(3))
  for line in 0..size {
    along = center(line)
    parts.push(art.label(along, -26, label_size, column_name(line), :middle))
    parts.push(art.label(-26 - half_width, along + half_height, label_size, "{line + 1}", :middle))
  }

  "{parts}"
}

// Draws the yard `width` units wide, not counting the fence, with `overlay` on top of it.
pub fn draw(yard: Yard, width: Int, overlay: Html) -> Html {
  tiles = yard.squares().map(square => tile(yard, square))
  kennel = on_square(yard.kennel, "kennel", art.kennel)
  side = yard.size * square_size
  border = fence(yard.size, label_size(yard, width))
  picture: Html = "<g class='yard'>{tiles}{border}{kennel}{dog(yard)}{overlay}</g>"
  art.placed(0, 0, picture, F64(width) / F64(side))
}
