import cli
import io
import ./grades { Grade }
import ./maker
import ./sheets

// A seed that we choose is short, since someone may have to type it in from the sheet.
const fresh_seeds = 1_000_000

// Makes a paper coding puzzle with one wrong card, and prints it as an SVG page.
data Options {
  grade: Grade = :easy,  // how hard the puzzle is
  seed: u64?,            // which puzzle to make; without it, a random one
  key: Bool,             // print the answer key in place of the puzzle
} where not key or seed is not none, "--key needs the --seed that's printed on the puzzle"

Options is cli.Cli {
  grade as "-g --grade", seed as "-s --seed", key as "-k --key"
}

fn random_seed() -> u64 { u64(Random.below(fresh_seeds)) }

fn random_seed_with_spare_ice(grade: Grade) -> u64 {
  loop {
    seed = random_seed()
    if maker.make(grade, seed).shows_spare_ice() { return seed }
  }
}

fn run(options: Options) {
  seed = options.seed else random_seed_with_spare_ice(options.grade)
  made = maker.make(options.grade, seed)
  sheet = if options.key { sheets.key_sheet(made, seed) } else { sheets.puzzle_sheet(made, seed) }
  io.write_stdout(sheet.xml())
}

fn main() -> u8 {
  options = cli.read<Options>("robot-dog") catch e { return cli.report(e) }
  run(options) catch e { return io.report(1, "robot-dog: {e}") }
  0
}
