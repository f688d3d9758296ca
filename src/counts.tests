test "grades come in any order, and are written from easy to hard" {
  counts = parse("hard=2,easy=4")
  expect Grade.all.map(grade => counts.of_grade(grade)) == [4, 0, 2]
  expect counts.text() == "easy=4,hard=2"
}

test "a set has from 1 to 40 puzzles" {
  text = each("medium=1", "hard=40", "easy=1,medium=38,hard=1")
  expect parse(text).text() == text
}

expect parse("easy=20,hard=21") fails :too_many
expect parse("easy=1,hard=1,easy=1") fails :repeated_grade

test "each item is a grade and its count" {
  expect parse(each("", "easy", "easy=1,", ",easy=1")) fails :no_count
  expect parse(each("expert=1", "=1", "Easy=1")) fails :unknown_grade
}

test "a count is a number from 1 to 40" {
  count = each("0", "41", "-1", "", "two", "1.5", "1=1", "9223372036854775807", "9".repeat(30))
  expect parse("hard=1,easy={count}") fails :bad_count
}
