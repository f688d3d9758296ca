// Draws a row of cards.
import markup
import ./art { bold, label }
import ./cards { Card }

const width = 68
const height = 88
const pitch = 76

// Returns a card in the words that the rules use.
pub fn name(card: Card) -> Text {
  match card {
    :step(count) => "STEP {count}"
    :turn(side) => "TURN {side.name.upper_ascii()}"
    :repeat(times, span) => "REPEAT next {span} cards {times} times"
  }
}

table color(card: Card) -> Str {
  :step(_)      => "#fff6d6"
  :turn(_)      => "#ffe6dc"
  :repeat(_, _) => "#ebe3fb"
}

const paw: Html = """
  <path d="M0-1Q8 5 5 8H-5Q-8 5 0-1Z"/>
  <path d="M-6.5-1v-1M-2.5-5v-1M2.5-5v-1M6.5-1v-1" stroke="#22303c" stroke-width="4"
    stroke-linecap="round"/>
  """

const right_turn: Html = """
  <path d="M-11 15V3q0-9 9-9H5" fill="none" stroke="#22303c" stroke-width="5"/>
  <path d="M4-15L17-6L4 3Z"/>
  """

// The top of the card is at y = 0, and its middle at x = 0.
fn face(card: Card) -> List<Html> {
  match card {
    :step(count) => {
      paws = List.filled_by(count, index => art.placed(20 * index - 10 * (count - 1), 71, paw))
      [bold(0, 20, 14, "STEP", :middle), bold(0, 53, 30, "{count}", :middle), "{paws}"]
    }
    :turn(side) => {
      mirror = if side == :left { -1 } else { 1 }
      [
        bold(0, 20, 14, "TURN", :middle),
        art.placed(0, 44, "<g transform='scale({mirror} 1)'>{right_turn}</g>"),
        bold(0, 78, 14, side.name.upper_ascii(), :middle),
      ]
    }
    :repeat(times, span) => [
      bold(0, 20, 14, "REPEAT", :middle),
      label(0, 40, 15, "next {span}", :middle),
      label(0, 55, 15, "cards", :middle),
      bold(0, 78, 15, "{times} times", :middle),
    ]
  }
}

// Runs from a repeat card to the far edge of the last card that it holds.
fn bracket(span: Int) -> Html {
  """
    <path d="M0 {height}v12H{span * pitch + width / 2}v-9M{pitch - width / 2} {height + 12}v-9"
      fill="none" stroke="#6244a8" stroke-width="3" stroke-linejoin="round"/>
    """
}

// Draws the cards, centered on x = 0 with their tops at y = 0. The one at `marked` is outlined.
pub fn draw(program: [Card], marked: Size? = none, mark_color: Str = art.ink) -> Html {
  var parts = List<Html>()
  for at, card in program {
    (stroke, thickness) = if marked == at { (mark_color, 6) } else { (art.ink, 2) }
    below: Html = if card is :repeat(_, span) { bracket(span) } else { "" }
    parts.push(art.placed(at * pitch - (program.size - 1) * pitch / 2, 0, """
      <g class="card"><rect x="{-width / 2}" width="{width}" height="{height}" rx="8"
        fill="{color(card)}" stroke="{stroke}" stroke-width="{thickness}"/>
      {bold(0, -9, 15, "{at + 1}", :middle)}{face(card)}{below}</g>
      """))
  }

  "<g class='program'>{parts}</g>"
}
