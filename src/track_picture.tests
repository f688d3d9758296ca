import ./sketch { yard_of }

test "a slide is one dotted arrow, and a crash is marked from the square before it" {
  yard = yard_of([">~..", "....", "....", "...K"])
  walked = walk.run(yard, [:step(3)]) else panic("a step can be played")
  picture = draw(walked, art.red, number_size: 26)
  expect picture.text().count("class='step'") == 2
  expect picture.text().count("stroke-dasharray=\"1 15\"") == 1
  expect picture.text().contains("class='crash' transform='translate(350 50)'")
}
