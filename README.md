# Fix the Robot Dog's Route

This program makes paper puzzles that let children practice finding bugs without a computer. A sheet
shows an icy yard and a row of STEP, TURN and REPEAT cards. One card is wrong, and there's exactly
one way to replace a card so that the robot dog ends at its kennel. The key names that card, and
draws the failed and corrected walks.

## Making a puzzle

Build the program, and then make a sheet and its key:

    stet build
    tmp/main --grade medium --seed 7 > puzzle.svg
    tmp/main --grade medium --seed 7 --key > key.svg

Open a page in a browser and print it, on A4 or US Letter. The rules are on every page. Without
`--seed` you get a random puzzle, and its top corner has the grade and the seed for making its key.
A random puzzle always shows spare ice, which is ice off the corrected walk and not under a rock.

| Grade | Yard | Cards | Repeat cards | Slides on the way home | Crash on the first move |
|-|-|-|-|-|-|
| `easy` (default) | 6 × 6 | 5 | 1 | 1 or more | sometimes |
| `medium` | 8 × 8 | 7 | 1 | 2 or more | never |
| `hard` | 9 × 9 | 10 | 2 | 3 or more | never |

The program exits with 2 for a wrong option, and with 1 if the page can't be written. An option that
takes a value is refused if it's given twice, even with the same value. `--key` and `--plain` may
repeat.

## Making a plainer yard

    tmp/main --seed 500 --plain > puzzle.svg
    tmp/main --seed 500 --plain --key > key.svg

`--plain` turns every rock that it can into grass, in any grade. A rock stays only if the failed
walk hits it, or if it's needed to stop another replacement from ending on the kennel or crashing
on it. Over half of all plain yards have no rock. The cards, the dog, the kennel, the ice that
shows, the answer and both walks are the usual ones. The top corner reads "easy, seed 500, plain".

## Making a class set

This command saves 30 puzzles and their keys in a folder called `class`:

    tmp/main --set easy=10,medium=15,hard=5 --out class

| File | What it holds |
|-|-|
| `puzzles.html` | All the puzzle sheets in order, and no answers |
| `keys.html` | The answers page, and then all the keys in order |
| `answers.svg` | The list of answers, on one page |
| `puzzle-01.svg`, `key-01.svg` and so on | The usual pages, each with its puzzle's number |

Print the two HTML files from a browser. Each needs no other file, and prints one sheet to a page.

`--set` names one to three grades, each once, and asks for 40 puzzles at most. It can't go with
`--grade` or `--key`. You can add `--fault step`, `--fault turn` or `--fault repeat`, so that every
wrong card is of that kind, as printed. `--seed` says where the search for puzzles starts:

    tmp/main --set easy=1,medium=1 --seed 20 --fault step --out pair

Once all is saved, the command prints the list of answers. Its first line has the options that make
the same set again:

    Class set: --set easy=1,medium=1 --seed 20 --fault step
    1. easy, seed 20: Card 2 should be STEP 1.
    2. medium, seed 21: Card 1 should be TURN LEFT.

With `--plain`, a set takes the same seeds in the same order. All its sheets and keys are plain, and
the first line of its list ends with `--plain`.

The folder is made if it's missing. If it's a file or holds anything, the command changes nothing
and exits with 1. A file or folder whose name begins with a dot doesn't count, and is left alone,
unless it's one of the program's own half-saved files. A failed save exits with 1 too.

Each grade tries seeds upward from `--seed`, or else from one random start below 1,000,000. After
the largest seed comes 0. It takes each seed's usual puzzle, but passes over one if:
- its wrong card isn't of the kind that `--fault` asks for;
- its printed cards are those of a puzzle already taken;
- its wrong card's number is already the answer for a third of the grade's count, rounded up; or
- it shows no spare ice.

The puzzles are numbered from easy to hard. Within a grade, those with the fewest steps on the
corrected walk come first, and ties stay in the order found.

## How sure it is

What's proved holds for every input, and what's only tested holds for those that were tried. The
proofs don't cover reading the options, or what goes on each page, in each file and in the list. Nor
do they show that the program finds its puzzles without hanging or stopping on an error. Those
things are only tested.

**The dog follows the rules.** It's proved that the dog plays its cards, turns, slides and crashes
by rules that allow just one walk, so anyone who follows them agrees with the program. It's only
tested that the printed words are those rules, and allow just the 14 cards that the program knows.
The test holds a copy of the words, so whoever changes them has to judge what they mean.

**A puzzle has one answer, and suits its grade.** Every puzzle is checked as it's made, with a proof
that none skips a check: the printed cards fail, just one replacement works, the way home has a
slide, and only an easy puzzle can crash on its first move. It's proved that the yard and the row of
cards have their grade's sizes, and that the key's walks are worked out from the printed and the
corrected cards. The numbers of repeat cards and slides are only tested. So are the "Other rules" in
NOTES.md, that the dog starts on grass, that yards with no spare ice are rare, and that a seed keeps
its puzzle from one version to the next.

**A page shows its puzzle, and prints clearly.** This is only tested. A script reads over 300 sheets
and keys from their shapes, and solves them with a dog of its own. It checks that a page fits its
paper, and that all words and numbers print at 8 points or more and are never covered, crossed or
too faint. Each card number on a walk has to fit its disc or burst, which may cover no arrowhead.
The script doesn't render a page, so it can't tell whether a rock looks like one, and it measures
words in DejaVu Sans, which is wider than the Arial that the sheets ask for. Another counts the
pages that Chromium prints for a set of 40. No other browser is tried.

**A plain puzzle is the same puzzle.** It's proved to keep the cards, the answer and the corrected
walk, and that its yard only loses rocks. It's always checked again for having just one repair and
the usual failed walk. It's only tested that it keeps the fewest rocks, lets no replacement crash on
the kennel, and is the yard on both the sheet and the key.

**A class set is what you asked for.** It's proved that the chosen puzzles are the usual ones for
their seeds, and have the counts and the kind of fault that were read from the options. No two have
the same cards, and no card number is the answer for more than a third of a grade's puzzles, rounded
up. Which seeds are taken, and in what order, is only tested. So is that all the files are there,
that a number means the same puzzle in each, and that `puzzles.html` has no answers.

**Your files are safe.** It's proved that saving never overwrites a file, and that the list isn't
printed if a save fails. On some shared folders, though, a save could replace a file that another
program makes at the same moment. It's only tested that a folder is refused just if it holds
something that isn't hidden, that your hidden files stay as they were, and that two runs at once
never share a folder.

## Running the checks

    stet prove --thorough
    stet test --thorough --scripts

The scripts in test/ need python3, and the one that prints is skipped without chromium. This reads
1,500 seeds of each grade, in place of the usual 100:

    PROGRAM=tmp/main test/read_the_sheets.py 1500
