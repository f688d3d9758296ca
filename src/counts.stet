// How many puzzles of each grade a class set has, as `--set` writes it.
import ./grades { Grade }

pub const max_total = 40

// A grade that isn't in the set has a count of 0.
pub type Counts { by_grade: [Size; 3] }

pub table CountsError | message: LogLine {
  no_count            | "--set takes grades with their counts, as in easy=10,hard=5"
  unknown_grade       | "each grade in --set has to be easy, medium or hard"
  repeated_grade      | "--set can name each grade only once"
  bad_count           | "each count in --set has to be a number from 1 to {max_total}"
  too_many            | "--set can ask for {max_total} puzzles at most"
}

pub fn parse(text: Str) -> Counts {
  var by_grade: [Size; 3] = [0; 3]
  for item in text.split(',') {
    (name, some(digits)) = item.cut('=') else fail CountsError.no_count
    grade = Grade.from_name(name) else fail CountsError.unknown_grade
    if by_grade[Int(grade)] > 0 { fail CountsError.repeated_grade }

    count = digits.parse_digits(10) else fail CountsError.bad_count
    if not (1 <= count <= max_total) { fail CountsError.bad_count }
    by_grade[Int(grade)] = count
  }

  if by_grade.sum() > max_total { fail CountsError.too_many }
  Counts { by_grade }
}

pub fn Counts.of_grade(self, grade: Grade) -> Size { @by_grade[Int(grade)] }

// Lists the grades from easy to hard.
pub fn Counts.text(self) -> Text {
  Grade.all
    .filter(grade => @of_grade(grade) > 0)
    .map(grade => "{grade.name}={@of_grade(grade)}")
    .join(",")
}
