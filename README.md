# Fix the Robot Dog's Route

Makes paper puzzles for practicing debugging without a computer. A sheet shows an icy yard and a
row of STEP, TURN and REPEAT cards. One card is wrong, and there's exactly one way to replace a card
so that the robot dog ends at its kennel. The key names it, and draws the failed and corrected walks.

    stet build
    tmp/main --grade medium --seed 7 > puzzle.svg
    tmp/main --grade medium --seed 7 --key > key.svg

Open a page in a browser and print it, on A4 or US Letter. The rules are on every page. Without
`--seed` you get a random puzzle, and its top corner has the grade and the seed for making its key.

| Grade | Yard | Cards | Repeat cards | Slides on the way home | Crash on the first move |
|-|-|-|-|-|-|
| `easy` (default) | 6 × 6 | 5 | 1 | 1 or more | sometimes |
| `medium` | 8 × 8 | 7 | 1 | 2 or more | never |
| `hard` | 9 × 9 | 10 | 2 | 3 or more | never |

It exits with 2 for a wrong option, and with 1 if the page can't be written.

## How sure it is
**Proved** (src/walk.stet): every step of every walk passes over nothing but ice, and ends at the
first square that isn't ice. Each step starts where the last one landed, and a walk crashes just
when a step meets a rock or the fence.

**Checked for every puzzle as it's made** (src/puzzle.stet): the printed cards fail, the key's
replacement works and no other does, and only an easy puzzle crashes on its first move. It's proved
that no puzzle skips this check, and that it covers every possible card in every place.

**Only tested:** that the cards are played in the right order, with the right turns and numbers of
steps; finding the square ahead and what's on it; what counts as getting home, and as the first
move; that the maker finds a puzzle of the grade's size, and the same one for a seed; and the
pictures. test/read_the_sheets.py reads 300 puzzles back from their SVG, solves them with a dog of
its own, and compares each key's answer and arrows with what it finds.
