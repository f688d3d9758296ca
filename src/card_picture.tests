test "a card's face has the words of its name, in order" {
  card = each(cards.deck)
  drawn: Html = "{face(card)}"
  words = drawn.text().split('>').map(piece => piece.cut('<').0.trim())
  expect words.filter(word => not word.is_empty()).join(" ") == name(card)
}
