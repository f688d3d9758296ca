import ./programs

test "a program slides home in the yard that's built around it" (grade: Grade, seed: u64) {
  var rng = random.new(seed)
  loop {
    program = programs.invent(grade, edit rng)
    yard = build_yard(grade, program, edit rng) else continue
    expect walk.gets_home(yard, program)
    expect walk.run(yard, program) is some(route) and route.slides() >= grade.min_slides
    expect yard.ground(yard.start) == :grass and yard.ground(yard.kennel) == :grass
    expect yard.ice.all(square => yard.ground(square) == :ice)
    return
  }
}

test "a route that's longer than the yard gets no yard" (seed: u64) {
  var rng = random.new(seed)
  expect build_yard(:easy, [:step(3), :step(3)], edit rng) is none
}
