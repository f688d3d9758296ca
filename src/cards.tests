fn order(program: [Card]) -> List<Size>? { (try unroll(program)).map(play => play.at) }

test "the deck has each card once" { expect Set.of(deck).size == deck.size }

test "cards are played from left to right" {
  expect unroll([:step(2), :turn(:left)])
    == [Play { at: 0, action: :step(2) }, Play { at: 1, action: :turn(:left) }]
}

test "a repeat plays its cards that many times in all, and then the program goes on" {
  expect order([:step(1), :repeat(3, 2), :step(2), :turn(:right), :step(3)])
    == [0, 2, 3, 2, 3, 2, 3, 4]
}

test "one repeat can follow another" {
  expect order([:repeat(2, 2), :step(1), :turn(:left), :repeat(2, 2), :step(1), :turn(:right)])
    == [1, 2, 1, 2, 4, 5, 4, 5]
}

test "a repeat can't hold another, or reach past the last card" {
  expect order([:repeat(2, 3), :repeat(2, 2), :step(1), :step(1)]) is none
  expect order([:repeat(2, 3), :step(1), :step(1)]) is none
  expect order([:step(1), :repeat(2, 2)]) is none
}
