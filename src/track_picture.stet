// Draws a walk, as an overlay for its yard. Each step is one arrow, which is dotted if it slides.
import markup
import ./art
import ./walk { Step, Walk }
import ./yard_picture { facing, on_square, square_size }

// Draws a line eastward from `tail` to `tip`.
fn shaft(tail: Int, tip: Int, is_slide: Bool, color: Str) -> Html {
  dashes = if is_slide { "1 15" } else { "none" }
  """
    <path d="M{tail} 0H{tip}" stroke="#fff" stroke-width="16"/>
    <path d="M{tail} 0H{tip}" stroke="{color}" stroke-width="9" stroke-linecap="round"
      stroke-dasharray="{dashes}"/>
    """
}

fn arrowhead(tip: Int, color: Str) -> Html {
  "<path d='M{tip} 0l-28-15v30Z' fill='{color}' stroke='#fff' stroke-width='5' paint-order='stroke'/>"
}

fn has_two_digits(step: Step) -> Bool { step.at + 1 >= 10 }

// Puts the number of the step's card on `shape`, `distance` units along the step.
fn card_number(step: Step, size: Int, distance: Int, shape: Html) -> Html {
  baseline = size / 2 - 4
  number = art.bold(0, baseline, size, "{step.at + 1}", :middle)
  art.placed(step.heading.across * distance, step.heading.down * distance, "{shape}{number}")
}

// The disc for a 10 only just fits between its own arrowhead and a number around the corner.
fn numbered_disc(step: Step, size: Int, color: Str) -> Html {
  (radius, outline, distance) = if has_two_digits(step) {
    (28.5, 2.5, 39)
  } else {
    (F64(size / 2 + 5), 4.0, 40)
  }

  disc: Html = "<circle r='{radius}' fill='#fff' stroke='{color}' stroke-width='{outline}'/>"
  card_number(step, size, distance, disc)
}

const burst: Html = """
  <path d="M0-31L7-18L21-23L18-9L32-2L20 6L25 21L9 19L2 32L-6 19L-21 24L-19 9L-32 2L-19-6L-24-21L-9-18Z"
    fill="#ffd83d" stroke="#22303c" stroke-width="3" stroke-linejoin="round"/>
  """

// This one holds a 10. Its points keep clear of any arrowhead or number on the same square.
const wide_burst: Html = """
  <path d="M0-20L12-31L17-17L31-16L26-7L34 0L26 7L31 16L17 17L12 31L0 20L-12 31L-17 17L-31 16
    L-26 7L-34 0L-26-7L-31-16L-17-17L-12-31Z"
    fill="#ffd83d" stroke="#22303c" stroke-width="3" stroke-linejoin="round"/>
  """

// The line stops at the edge of the square that the dog hit. The burst is a little short of there,
// to keep clear of the letters and numbers beyond the fence.
fn crash(step: Step, tail: Int, color: Str, number_size: Int?) -> Html {
  edge = step.length * square_size - square_size / 2
  line = facing(step.heading, shaft(tail, edge, step.length > 1, color))
  shape = if has_two_digits(step) { wide_burst } else { burst }
  number: Html = if number_size is some(size) {
    card_number(step, size, edge - 10, shape)
  } else {
    ""
  }

  on_square(step.from, "crash", "{line}{number}")
}

// A ring marks where the cards run out. Given a `number_size`, it puts the card's number on a disc
// at the first step of each card that's played, and on a burst at a crash.
pub fn draw(walked: Walk, color: Str, number_size: Int?) -> Html {
  var parts = List<Html>()
  if not walked.crashed {
    ring: Html = "<circle r='45' fill='none' stroke='{color}' stroke-width='4'/>"
    parts.push(on_square(walked.stop, "stop", ring))
  }

  for index, step in walked.steps {
    is_last = index == walked.steps.size - 1
    tail = if index == 0 { 40 } else { 0 }  // The track leaves the dog's face clear.
    if is_last and walked.crashed {
      parts.push(crash(step, tail, color, number_size))
      continue
    }

    tip = step.length * square_size - 3
    arrow: Html = "{shaft(tail, tip - 26, step.length > 1, color)}{arrowhead(tip, color)}"
    starts_card = index == 0 or walked.steps[index - 1].play != step.play
    number: Html = if starts_card and number_size is some(size) {
      numbered_disc(step, size, color)
    } else {
      ""
    }

    parts.push(on_square(step.from, "step", "{facing(step.heading, arrow)}{number}"))
  }

  "{parts}"
}
