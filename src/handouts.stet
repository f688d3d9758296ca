// What a class set prints and saves. A puzzle's number is its place in `picks`, counting from 1.
import markup
import ./class_set { Pick, Request }
import ./clearing
import ./sheets

pub data File { name: Text, contents: Text }

// `list` is what's printed once all the files are saved.
pub data Handouts { files: List<File>, list: Text }

// Gives the options that make the set again.
fn list_heading(request: Request, is_plain: Bool) -> Text {
  var heading = "Class set: --set {request.counts.text()} --seed {request.first_seed}"
  if request.fault is some(kind) { heading.add(" --fault {kind.name}") }
  if is_plain { heading.add(" --plain") }
  heading
}

fn answer_line(number: Int, pick: Pick) -> Text {
  "{number}. {sheets.grade_and_seed(pick.puzzle, pick.seed)}: {sheets.answer(pick.puzzle)}"
}

fn svg_file(stem: Str, page: Html) -> File { File { name: "{stem}.svg", contents: page.xml() } }

fn booklet_file(stem: Str, title: Str, pages: [Html]) -> File {
  File { name: "{stem}.html", contents: sheets.booklet(title, pages).text() }
}

fn files_of(picks: [Pick], answers_page: Html, is_plain: Bool) -> List<File> {
  var files = List<File>(), puzzle_pages = List<Html>(), key_pages: List<Html> = [answers_page]
  for index, pick in picks {
    number = index + 1
    made = clearing.plain_or_usual(pick.puzzle, is_plain)
    puzzle_page = sheets.puzzle_sheet(made, pick.seed, number)
    key_page = sheets.key_sheet(made, pick.seed, number)
    files.push(svg_file("puzzle-{number.zero_pad(2)}", puzzle_page))
    files.push(svg_file("key-{number.zero_pad(2)}", key_page))
    puzzle_pages.push(puzzle_page)
    key_pages.push(key_page)
  }

  files.push(svg_file("answers", answers_page))
  files.push(booklet_file("puzzles", "Puzzles", puzzle_pages))
  files.push(booklet_file("keys", "Answer keys", key_pages))
  files
}

pub fn make(request: Request, picks: [Pick], is_plain: Bool) -> Handouts {
  heading = list_heading(request, is_plain)
  answers = List.filled_by(picks.size, index => answer_line(index + 1, picks[index]))
  Handouts {
    files: files_of(picks, sheets.answers_sheet(heading, answers), is_plain),
    list: "{heading}\n{answers.join("\n")}\n",
  }
}
