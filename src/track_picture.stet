// Draws a walk, as an overlay for its yard. Each step is one arrow, which is dotted if it slides.
import markup
import ./art
import ./walk { Step, Walk }
import ./yard_picture { facing, on_square, square_size }

// Draws a line eastward from `tail` to `tip`.
fn shaft(tail: Int, tip: Int, is_slide: Bool, color: Str) -> Html {
  dashes = if is_slide { "1 15" } else { "none" }
  """
    <path d="M{tail} 0H{tip}" stroke="#fff" stroke-width="16"/>
    <path d="M{tail} 0H{tip}" stroke="{color}" stroke-width="9" stroke-linecap="round"
      stroke-dasharray="{dashes}"/>
    """
}

fn arrowhead(tip: Int, color: Str) -> Html {
  "<path d='M{tip} 0l-28-15v30Z' fill='{color}' stroke='#fff' stroke-width='5' paint-order='stroke'/>"
}

const usual_burst: Html = """
  <path d="M0-31L7-18L21-23L18-9L32-2L20 6L25 21L9 19L2 32L-6 19L-21 24L-19 9L-32 2L-19-6L-24-21L-9-18Z"
    fill="#ffd83d" stroke="#22303c" stroke-width="3" stroke-linejoin="round"/>
  """

// This one holds a 10. Its points keep clear of any arrowhead or number on the same square.
const wide_burst: Html = """
  <path d="M0-20L12-31L17-17L31-16L26-7L34 0L26 7L31 16L17 17L12 31L0 20L-12 31L-17 17L-31 16
    L-26 7L-34 0L-26-7L-31-16L-17-17L-12-31Z"
    fill="#ffd83d" stroke="#22303c" stroke-width="3" stroke-linejoin="round"/>
  """

// These are in the yard's units, like all lengths here.
const disc_margin = 5         // How much a disc's radius is over half the size of its one digit.
const space_above_digits = 8  // How much shorter a digit is than its font's size.
const burst_setback = 10      // This keeps a burst clear of the labels beyond the fence.

// `distance` is how far the disc's center is along its step.
data Disc { radius: F64, outline: F64, distance: Int }

// A card's number, with the shapes that hold it on an arrow and at a crash.
data Badge { number: Int, size: Int, disc: Disc, burst: Html }

fn badge_for(step: Step, size: Int) -> Badge {
  number = step.at + 1
  if number < 10 {
    disc = Disc { radius: F64(size / 2 + disc_margin), outline: 4.0, distance: 40 }
    Badge { number, size, disc, burst: usual_burst }
  } else {
    // On a hard key, this only just fits between its own arrowhead and a number around the corner.
    disc = Disc { radius: 28.5, outline: 2.5, distance: 39 }
    Badge { number, size, disc, burst: wide_burst }
  }
}

// Centers the number on `shape`, and puts both `distance` units along the step.
fn Badge.on_shape(self, shape: Html, step: Step, distance: Int) -> Html {
  baseline = (@size - space_above_digits) / 2
  digits = art.bold(0, baseline, @size, "{@number}", :middle)
  art.placed(step.heading.across * distance, step.heading.down * distance, "{shape}{digits}")
}

fn numbered_disc(step: Step, color: Str, number_size: Int?) -> Html {
  badge = badge_for(step, number_size else return "")
  Disc { radius, outline, distance } = badge.disc
  disc: Html = "<circle r='{radius}' fill='#fff' stroke='{color}' stroke-width='{outline}'/>"
  badge.on_shape(disc, step, distance)
}

fn numbered_burst(step: Step, edge: Int, number_size: Int?) -> Html {
  badge = badge_for(step, number_size else return "")
  badge.on_shape(badge.burst, step, edge - burst_setback)
}

// The line stops at the edge of the square that the dog hit.
fn crash(step: Step, tail: Int, color: Str, number_size: Int?) -> Html {
  edge = step.length * square_size - square_size / 2
  line = facing(step.heading, shaft(tail, edge, step.length > 1, color))
  on_square(step.from, "crash", "{line}{numbered_burst(step, edge, number_size)}")
}

// A ring marks where the cards run out. Given a `number_size`, it puts the card's number on a disc
// at the first step of each card that's played, and on a burst at a crash.
pub fn draw(walked: Walk, color: Str, number_size: Int?) -> Html {
  var parts = List<Html>()
  if not walked.crashed {
    ring: Html = "<circle r='45' fill='none' stroke='{color}' stroke-width='4'/>"
    parts.push(on_square(walked.stop, "stop", ring))
  }

  for index, step in walked.steps {
    is_last = index == walked.steps.size - 1
    tail = if index == 0 { 40 } else { 0 }  // The track leaves the dog's face clear.
    if is_last and walked.crashed {
      parts.push(crash(step, tail, color, number_size))
      continue
    }

    tip = step.length * square_size - 3
    arrow: Html = "{shaft(tail, tip - 26, step.length > 1, color)}{arrowhead(tip, color)}"
    starts_card = index == 0 or walked.steps[index - 1].play != step.play
    number: Html = if starts_card { numbered_disc(step, color, number_size) } else { "" }
    parts.push(on_square(step.from, "step", "{facing(step.heading, arrow)}{number}"))
  }

  "{parts}"
}
