import ./cards { Card }
import ./sketch { yard_of }

fn outcome_of(program: [Card]) -> Text? {
  yard = yard_of([">~.", "#..", "..K"])
  outcome(yard, try walk.run(yard, program))
}

test "the key says how a walk ends" {
  expect outcome_of([:step(1)]) == "The cards run out with the dog on C1."
  expect outcome_of([:step(2)]) == "On card 1, the dog hits the fence by C1."
  expect outcome_of([:turn(:right), :step(2)]) == "On card 2, the dog hits the rock on A2."
  expect outcome_of([:step(1), :turn(:right), :step(2)]) == "The dog ends at its kennel, on C3."
}

test "both sheets print the sliding rule, and only the key has the answer" {
  made = Puzzle.of(:easy, yard_of([">~.", "...", "..K"]), [:step(1), :turn(:left), :step(2)])
    else panic("this is a puzzle")
  (sheet, key) = (puzzle_sheet(made, 0).xml(), key_sheet(made, 0).xml())
  expect walk.sliding_rule.all(line => sheet.contains(line) and key.contains(line))
  expect key.contains("Card 2 should be TURN RIGHT.")
  expect not sheet.contains("RIGHT") and not sheet.contains(art.red)
}

// Returns the numbers in a list such as "2, 3 or 4", which the rules print between two phrases.
fn choices_between(before: Str, after: Str) -> List<Int> {
  printed = rules.flat_map(((_, lines)) => lines).join(" ")
  (_, some(rest)) = printed.cut_text(before) else panic("the rules don't have that phrase")
  listed = rest.cut_text(after).0.replace(" or ", ",")
  listed.split(',').map(choice => choice.trim().to_int() else panic("a choice isn't one number"))
}

test "the printed rules allow just the cards that the search for repairs tries" {
  var allowed: List<Text> = ["TURN LEFT", "TURN RIGHT"]
  for count in choices_between("Take", "steps") { allowed.push("STEP {count}") }
  for span in choices_between("The next", "cards") {
    for times in choices_between("Play the loop", "times") {
      allowed.push("REPEAT next {span} cards {times} times")
    }
  }

  expect allowed.sorted() == cards.deck.map(card => card_picture.name(card)).sorted()
}
