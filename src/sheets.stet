// Lays out the printed pages, which are 840 units wide and 1116 tall.
import markup
import ./art { bold, label, placed }
import ./card_picture
import ./puzzle { Puzzle }
import ./track_picture
import ./walk { Walk }
import ./yard { Square, Yard }
import ./yard_picture

const left = 44
const middle = 420
const right = 796

// This many fit beside the title, at their usual size.
const max_origin_letters = 36

// These have to allow just the deck's cards, since any other card might be a second repair.
const rules: List<(Text, List<Text>)> = [
  ("STEP", ["Take 1, 2 or 3 steps forward. A step goes to the next square."]),
  ("TURN", ["Stay on the square, and make a quarter turn to the dog’s own left or right."]),
  (
    "REPEAT",
    [
      "The next 2, 3 or 4 cards make a loop. Play the loop 2, 3 or 4 times in all, then go on.",
      "A loop can’t hold another REPEAT, or reach past the last card.",
    ],
  ),
  ("Ice", walk.sliding_rule),
  ("Crash", ["Stepping or sliding into a rock or the fence is a crash. The walk has failed."]),
  ("Kennel", ["The dog must be on the kennel after the last card. Passing it isn’t enough."]),
]

fn rules_box() -> Html {
  var parts = List<Html>(), y = 906
  for (title, lines) in rules {
    parts.push(bold(left + 18, y, 15, title))
    for line in lines {
      parts.push(label(left + 104, y, 15, line))
      y += 19
    }

    y += 4
  }

  """
    <rect x="{left}" y="882" width="{right - left}" height="192" rx="12" fill="none"
      stroke="#8a96a0" stroke-width="1.5"/>
    {parts}
    """
}

// The page fits inside a browser's usual margins, on both A4 and US Letter.
fn page(title: Str, body: Html) -> Html {
  """
    <svg xmlns="http://www.w3.org/2000/svg" width="189mm" height="251mm" viewBox="0 0 840 1116"
      font-family="Arial, Helvetica, sans-serif" fill="{art.ink}">
    <rect width="840" height="1116" fill="#fff"/>
    {bold(left, 72, 30, title)}{body}</svg>

    """
}

pub fn grade_and_seed(made: Puzzle, seed: u64) -> Text { "{made.grade.name}, seed {seed}" }

pub fn answer(made: Puzzle) -> Text {
  "Card {made.repair.at + 1} should be {card_picture.name(made.repair.card)}."
}

fn origin_label(made: Puzzle, seed: u64) -> Html {
  words = grade_and_seed(made, seed) + if made.is_plain { ", plain" } else { "" }

  // A plain sheet with a very long seed needs smaller letters, to keep clear of the title.
  size = if words.size > max_origin_letters { 13 } else { 14 }
  label(right, 70, size, words, :end)
}

// Only a puzzle in a class set has a number.
fn puzzle_page(title: Str, made: Puzzle, seed: u64, number: Int?, body: [Html]) -> Html {
  numbering: Html = if number is some(n) { bold(right, 48, 20, "Puzzle {n}", :end) } else { "" }
  page(title, "{numbering}{origin_label(made, seed)}\n{body}{rules_box()}")
}

// The example is walked by the same code as the puzzle, so it can't show a different rule.
fn sliding_example() -> Html {
  strip = List.filled_by(4, column => Square { column, row: 0 })
  yard = Yard { size: 4, start: strip[0], heading: :east, kennel: strip[3], ice: strip[1..3] }
  slide = walk.run(yard, [:step(1)]) else panic("a step can be played")
  tiles = strip.map(square => yard_picture.tile(yard, square))
  "{tiles}{yard_picture.dog(yard)}{track_picture.draw(slide, art.ink, number_size: none)}"
}

fn legend() -> Html {
  parts: List<Html> = [
    placed(26, 26, "{art.pointer}{art.dog}", 0.6),
    bold(72, 14, 16, "Robot dog"),
    label(72, 33, 14, "It faces the way"),
    label(72, 50, 14, "its arrow points."),
    placed(26, 106, art.kennel, 0.56),
    bold(72, 112, 16, "Kennel"),
    placed(26, 186, art.rock, 0.56),
    bold(72, 192, 16, "Rock"),
    placed(26, 266, art.ice, 0.5),
    bold(72, 272, 16, "Ice"),
    bold(0, 366, 16, "How to slide"),
    placed(0, 380, sliding_example(), 0.46),
    label(0, 448, 14, "All of this is just one step!"),
  ]
  "{parts}"
}

fn blank(from: Int, to: Int, y: Int) -> Html { "<path d='M{from} {y}H{to}' stroke='{art.ink}'/>" }

pub fn puzzle_sheet(made: Puzzle, seed: u64, number: Int? = none) -> Html {
  puzzle_page("Fix the Robot Dog’s Route", made, seed, number, [
    label(left, 102, 17, "One card is wrong, so the dog can’t get home."),
    label(left, 124, 17, "Replace it with a new card, so the dog ends at its kennel."),
    label(570, 124, 15, "Name"),
    blank(618, right, 126),
    placed(74, 180, yard_picture.draw(made.yard, 490, "")),
    placed(610, 190, legend()),
    placed(middle, 716, card_picture.draw(made.printed)),
    bold(left, 860, 17, "Card number"),
    blank(166, 226, 862),
    bold(238, 860, 17, "should be"),
    blank(334, 570, 862),
    label(right, 860, 13, "It can be a different kind of card.", :end),
  ])
}

// Says how a walk ends.
fn outcome(yard: Yard, walked: Walk) -> Text {
  stop = yard_picture.square_name(walked.stop)
  if not walked.crashed {
    if walked.stop == yard.kennel { return "The dog ends at its kennel, on {stop}." }
    return "The cards run out with the dog on {stop}."
  }

  last = walked.steps.last() else panic("only a step can crash")
  hit = if yard.ground(last.target()) == :fence {
    "the fence by {stop}"
  } else {
    "the rock on {yard_picture.square_name(last.target())}"
  }

  "On card {last.at + 1}, the dog hits {hit}."
}

fn walk_panel(title: Str, made: Puzzle, walked: Walk, color: Str) -> Html {
  width = 334
  track = track_picture.draw(walked, color, yard_picture.card_number_size(made.yard, width))
  picture = yard_picture.draw(made.yard, width, track)
  """
    <g fill="{color}">{bold(width / 2, -38, 18, title, :middle)}</g>
    {picture}{label(width / 2, width + 34, 15, outcome(made.yard, walked), :middle)}
    """
}

pub fn key_sheet(made: Puzzle, seed: u64, number: Int? = none) -> Html {
  at = made.repair.at
  puzzle_page("Answer Key", made, seed, number, [
    bold(left, 106, 20, answer(made)),
    label(right, 123, 13, "Each arrow is one step, and dots show a slide.", :end),
    label(right, 139, 13, "The numbers on a walk are card numbers.", :end),
    label(middle, 138, 15, "As printed", :middle),
    placed(middle, 168, card_picture.draw(made.printed, at, art.red)),
    label(middle, 294, 15, "Corrected", :middle),
    placed(middle, 324, card_picture.draw(made.corrected(), at, art.green)),
    placed(66, 500, walk_panel("The failed walk", made, made.failed_walk(), art.red)),
    placed(454, 500, walk_panel("The corrected walk", made, made.corrected_walk(), art.green)),
  ])
}

// There's room for a heading and 40 answers, even with seeds of 20 digits.
pub fn answers_sheet(heading: Str, answers: [Text]) -> Html {
  var parts: List<Html> = [label(left, 104, 15, heading), blank(left, right, 120)]
  for index, line in answers { parts.push(label(left, 150 + 23 * index, 15, line)) }

  page("Answers", "{parts}")
}

// Puts pages in one HTML file, each on its own sheet of paper. The margins leave just room for a
// page on A4, so that a browser doesn't shrink it.
pub fn booklet(title: Str, pages: [Html]) -> Html {
  """
    <!doctype html>
    <html lang="en"><head><meta charset="utf-8"><title>{title}</title>
    <style>
    @page \{ margin: 10mm }
    body \{ margin: 0 }
    svg \{ display: block; margin: 0 auto; break-inside: avoid }
    svg + svg \{ break-before: page }
    </style></head>
    <body>
    {pages}</body></html>

    """
}
