# Fix the Robot Dog's Route

Makes paper puzzles for practicing debugging without a computer. A sheet shows an icy yard and a
row of STEP, TURN and REPEAT cards. One card is wrong, and there's exactly one way to replace a card
so that the robot dog ends at its kennel. The key names it, and draws the failed and corrected walks.

    stet build
    tmp/main --grade medium --seed 7 > puzzle.svg
    tmp/main --grade medium --seed 7 --key > key.svg

Open a page in a browser and print it, on A4 or US Letter. The rules are on every page. Without
`--seed` you get a random puzzle, and its top corner has the grade and the seed for making its key.
A random puzzle always shows spare ice, which is ice off the corrected walk and not under a rock.

| Grade | Yard | Cards | Repeat cards | Slides on the way home | Crash on the first move |
|-|-|-|-|-|-|
| `easy` (default) | 6 × 6 | 5 | 1 | 1 or more | sometimes |
| `medium` | 8 × 8 | 7 | 1 | 2 or more | never |
| `hard` | 9 × 9 | 10 | 2 | 3 or more | never |

It exits with 2 for a wrong option, and with 1 if the page can't be written. An option that takes a
value is refused if it's given twice, even with the same value. `--key` and `--plain` may repeat.

## A plainer yard

    tmp/main --seed 500 --plain > puzzle.svg
    tmp/main --seed 500 --plain --key > key.svg

`--plain` turns every rock that it can into grass, in any grade. A rock stays only if the failed
walk hits it, or if it's needed to stop another replacement from ending on the kennel or crashing
on it. Over half of all plain yards have no rock. The cards, the dog, the kennel, the ice that
shows, the answer and both walks are the usual ones. The top corner reads "easy, seed 500, plain".

## A class set

    tmp/main --set easy=10,medium=15,hard=5 --out FOLDER [--seed N] [--fault step|turn|repeat]
        [--plain]

`--set` names one to three grades, each once, and asks for 40 puzzles at most. It can't go with
`--grade` or `--key`. With `--fault`, every wrong card is of that kind, as printed. It saves:

| File | What it holds |
|-|-|
| `puzzles.html` | All the puzzle sheets in order, and no answers |
| `keys.html` | The answers page, and then all the keys in order |
| `answers.svg` | The list below, on one page |
| `puzzle-01.svg`, `key-01.svg` and so on | The usual pages, each with its puzzle's number |

Each HTML file needs no other file, and prints one sheet to a page. FOLDER is made if it's missing.
If it's a file or holds anything, the command changes nothing and exits with 1. A file or folder
whose name begins with a dot doesn't count, and is left alone, unless it's one of the program's own
half-saved files. A failed save exits with 1 too. Once all is saved, it prints a list, whose first
line makes the same set again:

    Class set: --set easy=1,medium=1 --seed 20 --fault step
    1. easy, seed 20: Card 2 should be STEP 1.
    2. medium, seed 21: Card 1 should be TURN LEFT.

Each grade tries seeds upward from `--seed`, or else from one random start below 1,000,000. After
the largest seed comes 0. It takes each seed's usual puzzle, but passes over one if:
- its wrong card isn't of the kind that `--fault` asks for;
- its printed cards are those of a puzzle already taken;
- its wrong card's number is already the answer for a third of the grade's count, rounded up; or
- it shows no ice off the corrected walk.

The puzzles are numbered from easy to hard. Within a grade, those with the fewest steps on the
corrected walk come first, and ties stay in the order found.

With `--plain`, a set takes the same seeds in the same order. All its sheets and keys are plain, and
the first line of its list ends with `--plain`.

## How sure it is
**Proved, for any yard and any row of cards** (src/cards.stet, src/yard.stet and src/walk.stet):
- A row can be played just when no REPEAT holds another or reaches past the last card. It's played
  from left to right, with each loop as many times as its card says, and no STEP or TURN skipped.
- The dog takes just the steps that its cards ask for, until it crashes. Each starts where the last
  one landed, and goes the way that the quarter turns before it have left the dog facing.
- A step passes over nothing but ice, and ends at the first square that isn't ice. The dog crashes
  just when that's a rock or the fence, and then stops on the square before it.
- These rules allow only one walk, so anyone who follows them agrees with the program on whether
  the dog ends at its kennel, and on whether it crashes during the first STEP card that's played.

**Proved, for every puzzle** (src/maker.stet and src/puzzle.stet):
- It has the size of yard and the number of cards that src/grades.stet gives for its grade.
- The two walks worked out for its key are those of the printed and the corrected cards.

**Checked for every puzzle as it's made,** with a proof that none skips a check (the same files):
- The printed cards fail.
- Of all 14 cards, tried in every place, just one replacement works. That one is the answer.
- The way home has a slide.
- Only an easy puzzle can crash on its first move.

**Proved, when a puzzle is made plain** (src/clearing.stet):
- It keeps the usual puzzle's cards, answer and corrected walk.
- Nothing in the yard changes, except that rocks may become grass.
- It's always checked again, to see that it has just one repair and the usual failed walk.

**Proved, when a class set is chosen and saved** (src/class_set.stet, src/saving.stet and
src/main.stet):
- The puzzles chosen have just the counts and the kind of fault that were read from the options.
- No two of them have the same cards.
- No card number is the answer for more than a third of a grade's puzzles, rounded up.
- Each is the usual puzzle for its grade and seed, until `--plain` clears its rocks.
- Saving never overwrites a file. (On some shared folders, it could replace one that another program
  makes at the same moment.)
- The list isn't printed if a save fails.

The proofs don't cover reading the options, or what goes on each page, in each file and in the list.
Nor do they show that the program finishes.

**Only tested:**
- That the maker finds a puzzle for a seed, without hanging or stopping on an error.
- That the printed rules are the proved ones, and allow just those 14 cards. A test holds a copy of
  their words, so whoever changes them has to judge whether they still mean the same.
- The pictures. test/read_the_sheets.py reads over 300 puzzles back from the shapes in their SVG,
  going by the sheet's legend, and solves them with a dog of its own. It checks each card's paws,
  arrow or bracket against its words, and each key's answer, arrows, numbers and captions against
  its own walks. It doesn't render a page, so it can't tell whether a rock looks like one.
- That a page fits its paper, and none of its words are covered, crossed or too faint. The script
  measures them in DejaVu Sans, which is wider than the Arial that the sheets ask for.
- That all words and numbers print at 8 points or more, and that each card number on a walk fits
  its disc or burst, which covers no arrowhead.
- That the dog starts on grass, each grade's numbers of repeat cards and slides, and the "Other
  rules" in NOTES.md.
- That yards with no ice off the corrected walk are rare: at most 5 in each grade's first 1,000, and
  under 1 in 100 of a run of seeds that the script reads.
- That a seed keeps its puzzle. Three are written out in src/maker.tests, and the script has
  fingerprints of the yards, cards and answers of all its puzzles.
- That a plain yard is always found, has the fewest rocks that will do, lets no replacement crash
  on the kennel, and is the one drawn on both its sheet and its key. test/read_plain_sheets.py works
  out over 300 from their usual sheets, and reads each plain sheet and key as above.
- That an option which is given a value twice is refused.
- Reading a set's options, that its search finds enough puzzles, and which seeds it takes, in what
  order. test/read_a_set.py works out seven sets, two of them plain, from single sheets, by the
  rules above.
- That a set has all its files, with a sheet and a key for each puzzle chosen, and no answers in
  `puzzles.html`.
- That a number means the same puzzle in every file and in the list, and that 40 answers fit a page.
- That a folder is refused just if it holds something that isn't hidden, that your hidden files
  stay as they were, and that two runs at once never share a folder.
- That the HTML files print one sheet to a page. test/print_a_set.py counts Chromium's pages for a
  set of 40, on A4 and US Letter. No other browser is tried.

The scripts need python3, and the one that prints is skipped without chromium. To read 1,500 seeds
of each grade, run `PROGRAM=tmp/main test/read_the_sheets.py 1500`.
