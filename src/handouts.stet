// What a class set prints and saves. A puzzle's number is its place in `picks`, counting from 1.
import markup
import ./class_set { Pick, Request }
import ./clearing
import ./sheets

pub data File { name: Text, contents: Text }

// The first line has the options that make the set again, and each other has a puzzle's answer.
pub fn answer_list(request: Request, picks: [Pick]) -> List<Text> {
  var heading = "Class set: --set {request.counts.text()} --seed {request.first_seed}"
  if request.fault is some(kind) { heading.add(" --fault {kind.name}") }
  if request.is_plain { heading.add(" --plain") }

  var lines: List<Text> = [heading]
  for index, pick in picks {
    origin = sheets.grade_and_seed(pick.puzzle, pick.seed)
    lines.push("{index + 1}. {origin}: {sheets.answer(pick.puzzle)}")
  }

  lines
}

fn svg_file(stem: Str, page: Html) -> File { File { name: "{stem}.svg", contents: page.xml() } }

pub fn files(request: Request, picks: [Pick]) -> List<File> {
  list = answer_list(request, picks)
  answers = sheets.answers_sheet(list[0], list[1..])
  var made = List<File>(), puzzles = List<Html>(), keys: List<Html> = [answers]
  for index, pick in picks {
    number = index + 1
    shown = if request.is_plain { clearing.make_plain(pick.puzzle) } else { pick.puzzle }
    puzzle = sheets.puzzle_sheet(shown, pick.seed, number)
    key = sheets.key_sheet(shown, pick.seed, number)
    made.push(svg_file("puzzle-{number.zero_pad(2)}", puzzle))
    made.push(svg_file("key-{number.zero_pad(2)}", key))
    puzzles.push(puzzle)
    keys.push(key)
  }

  made.push(svg_file("answers", answers))
  made.push(File { name: "puzzles.html", contents: sheets.booklet("Puzzles", puzzles).text() })
  made.push(File { name: "keys.html", contents: sheets.booklet("Answer keys", keys).text() })
  made
}
