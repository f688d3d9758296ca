# Fix the Robot Dog's Route

Makes paper puzzles for practicing debugging without a computer. A sheet shows an icy yard and a
row of STEP, TURN and REPEAT cards. One card is wrong, and there's exactly one way to replace a card
so that the robot dog ends at its kennel. The key names it, and draws the failed and corrected walks.

    stet build
    tmp/main --grade medium --seed 7 > puzzle.svg
    tmp/main --grade medium --seed 7 --key > key.svg

Open a page in a browser and print it, on A4 or US Letter. The rules are on every page. Without
`--seed` you get a random puzzle, and its top corner has the grade and the seed for making its key.

| Grade | Yard | Cards | Repeat cards | Slides on the way home | Crash on the first move |
|-|-|-|-|-|-|
| `easy` (default) | 6 × 6 | 5 | 1 | 1 or more | sometimes |
| `medium` | 8 × 8 | 7 | 1 | 2 or more | never |
| `hard` | 9 × 9 | 10 | 2 | 3 or more | never |

It exits with 2 for a wrong option, and with 1 if the page can't be written.

## How sure it is
**Proved, for any yard and any row of cards** (src/cards.stet, src/yard.stet and src/walk.stet):
- A row can be played just when no REPEAT holds another or reaches past the last card. It's played
  from left to right, with each loop as many times as its card says, and no STEP or TURN skipped.
- The dog takes just the steps that its cards ask for, until it crashes. Each starts where the last
  one landed, and goes the way that the quarter turns before it have left the dog facing.
- A step passes over nothing but ice, and ends at the first square that isn't ice. The dog crashes
  just when that's a rock or the fence, and then stops on the square before it.
- These rules allow only one walk, so anyone who follows them agrees with the program on whether
  the dog ends at its kennel, and on whether it crashes during the first STEP card that's played.

It's also proved that a puzzle has its grade's size of yard and number of cards (src/maker.stet),
and that the two walks worked out for its key are those of the printed and the corrected cards.

**Checked for every puzzle as it's made** (src/puzzle.stet and src/maker.stet): the printed cards
fail, the key's replacement works and no other does, the way home has a slide, and only an easy
puzzle crashes on its first move. It's proved that no puzzle skips these checks, and that they cover
each of the 14 cards in every place.

The proofs stop before anything is drawn or worded, and they only cover calls that return.

**Only tested:**
- That the maker finds a puzzle for a seed, without a panic.
- That the printed rules are the proved ones, and allow just those 14 cards. A test holds a copy of
  their words, so whoever changes them has to judge whether they still mean the same.
- The pictures. test/read_the_sheets.py reads over 300 puzzles back from the shapes in their SVG,
  going by the sheet's legend, and solves them with a dog of its own. It checks each card's paws,
  arrow or bracket against its words, and each key's answer, arrows, numbers and captions against
  its own walks. It doesn't render a page, so it can't tell whether a rock looks like one.
- That a page fits its paper, and none of its words are covered, crossed or too faint. The script
  measures them in DejaVu Sans, which is wider than the Arial that the sheets ask for.
- That the dog starts on grass, each grade's numbers of repeat cards and slides, and the "Other
  rules" in NOTES.md.
- That a seed keeps its puzzle. Three are written out in src/maker.tests, and the script has
  fingerprints of the yards, cards and answers of all its puzzles.

The script needs python3. To read 1,500 seeds of each grade, run
`PROGRAM=tmp/main test/read_the_sheets.py 1500`.
