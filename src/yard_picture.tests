import ./sketch { yard_of }

test "each thing is drawn on its own square" {
  picture = draw(yard_of([">~", "#K"]), 200, "")
  expect picture.text().contains("class='dog' transform='translate(50 50)'")
  expect picture.text().contains("class='ice' transform='translate(150 50)'")
  expect picture.text().contains("class='rock' transform='translate(50 150)'")
  expect picture.text().contains("class='kennel' transform='translate(150 150)'")
}

expect square_name(Square { column: 2, row: 3 }) == "C4"

test "words in a yard are larger the more that it's shrunk" {
  key_width = 334
  (size, label, card_number) = each((6, 26, 26), (8, 32, 32), (9, 36, 34))
  yard = Yard { ..yard_of([">K", ".."]), size }
  expect label_size(yard, key_width) == label and card_number_size(yard, key_width) == card_number
}
