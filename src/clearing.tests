import ./grades { Grade }
import ./sketch { rows_of }
import ./yard_picture { square_name }

fn rocks_of(made: Puzzle) -> Text {
  made.yard.rocks.map(rock => square_name(rock)).sorted().join(" ")
}

fn plain_rocks(grade: Grade, seed: u64) -> Text { rocks_of(make_plain(maker.make(grade, seed))) }

test "the rock that the failed walk hits stays, and scenery goes" {
  expect rocks_of(maker.make(:easy, 500)) == "A3 A6 B1 C4"
  expect plain_rocks(:easy, 500) == "C4"
  expect plain_rocks(:easy, 507) == ""
  expect plain_rocks(:hard, 502) == "E2"
}

test "a rock stays if a second repair would work without it" {
  usual = maker.make(:easy, 31)
  expect Puzzle.of(:easy, with_only(usual.yard, []), usual.printed) is none
  expect plain_rocks(:easy, 31) == "F4"
}

test "a rock stays if another replacement would crash on the kennel without it" {
  usual = maker.make(:hard, 16)
  rivals = maker.rival_walks(with_only(usual.yard, []), usual.printed, usual.repair)
  expect not rivals.is_empty() and rivals.all(rival => rival.crashed)
  expect plain_rocks(:hard, 16) == "F7"
}

test "two rocks that can only go together both go" {
  alone = each(Square { column: 1, row: 2 }, Square { column: 3, row: 2 })
  expect keeping(maker.make(:medium, 78), [alone]) is none
  expect plain_rocks(:medium, 78) == ""
}

test "if either of two rocks would do, the first in reading order stays" {
  expect keeping(maker.make(:hard, 69), [Square { column: 2, row: 8 }]) is not none
  expect plain_rocks(:hard, 69) == "E6"
}

test "a rock that hid ice leaves grass" {
  (usual, square) = (maker.make(:hard, 20), Square { column: 2, row: 6 })
  expect usual.yard.rocks.has(square) and usual.yard.ice.has(square)
  expect make_plain(usual).yard.ground(square) == :grass
}

test "a plain puzzle is the usual one, with grass for some rocks" (grade: Grade, seed: u64) {
  usual = maker.make(grade, seed)
  plain = make_plain(usual)
  expect plain.printed == usual.printed and plain.repair == usual.repair
  expect plain.failed_walk() == usual.failed_walk()
  expect plain.corrected_walk() == usual.corrected_walk()

  before = rows_of(usual.yard).join("")
  for at, mark in rows_of(plain.yard).join("").bytes {
    expect mark == before[at] or (before[at] == '#' and mark == '.')
  }
}
