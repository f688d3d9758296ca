# Reviews

The owner has answered all six questions below, and README.md and NOTES.md have the rules:
1. Hidden files no longer count as something that a set's folder holds. A save that stops partway
   still leaves its files.
2. An option that's given a value twice is refused.
3. A seed keeps its puzzle, whatever leaves it without spare ice.
4. A plain yard keeps a rock that only stops a crash on the kennel.
5. The card numbers on a key's walks print at 8 points or more.
6. The warning about shared folders is enough.

## 2027-01-08, at 0e5cc65
No bug found.

### Tried
- 10,000 seeds of each grade, up to the largest, read from the SVG and solved by a separate dog,
  both usual and plain. Each has one repair, the right answer and crash caption, and a first-move
  crash only in easy. Each plain yard has the fewest rocks, and is the same on its sheet and key.
- 300 class sets, half of them plain, with each `--fault`, up to 40 puzzles, and seeds that wrap to
  0. The lists match README.md's rules, and the saved pages match the single ones. The slowest took
  0.15 s.
- 3,000 usual pages and a set of 40, which are byte for byte what they were before `--plain`.
- Odd counts, seeds and folder names, links, folders in use, one set inside another, 60 races for
  one folder, a save cut short, Ctrl-C, and full or closed output. Nothing was overwritten or mixed.
- Nine pages looked at in Chromium, and a plain set of 40 with 20-digit seeds printed to PDF on A4
  and US Letter.

Not tried: other browsers, real paper, and the shared folders that README.md warns of.

### For the owner to decide
1. **Should a save that stops partway clean up after itself?** It leaves its files, as NOTES.md
   says. After Ctrl-C during `--set hard=40 --seed 1 --out class`, it can also leave a hidden one,
   such as `.key-14.svg.bb3e40992c33dcf6.saving~`. A teacher who deletes all that they can see and
   tries again is still told "the folder isn't empty".
2. **Should a second `--set` be refused?** `--set easy=2 --set hard=1 --out class` saves just the
   hard puzzle, with no warning. NOTES.md allows that, but a teacher may have meant all three.
3. **Should a yard keep its puzzle when it's short of ice for a third cause?** You accepted two. In
   easy 73148, the route's ice is 25% of the yard, and the rock on D1 covers the only other square
   of it, so all the ice that shows is on the way home. Of the first 150,000 easy seeds, 97991 and
   113931 are the same. The puzzles are sound, and sets and random seeds pass over them.
4. **Should a plain yard keep a rock that only stops a crash on the kennel?** This is NOTES.md's
   open question. Plain easy 61 keeps B1, though without it the walks are the same and there's
   still one repair. Of 10,000 plain yards a grade, 353 easy, 678 medium and 807 hard ones would
   have fewer rocks without that rule.

## 2027-01-08, second review, at 1b7ef91
No bug found. The four questions above are still open.

### Tried
- Every seed that the program can pick at random: 0 to 999,999 in each grade, usual and plain,
  through a scratch caller. None hangs or panics. The dog and the kennel are always on grass, every
  usual yard has a rock, no walk retraces itself, and no failed walk touches the kennel. No common
  easy or medium row of cards gives its answer away by itself.
- 512 seeds picked from those for being unusual, read from the built program's SVG by the project's
  own checker: up to 11 rocks, walks of over 40 steps, a dog that returns to its start, and a crash
  beside a card's number or on a crossed slide. Its only complaint was yards with no spare ice. 90
  plain yards, with up to 6 rocks kept, have the fewest that they can. Six keys looked at in Chromium.
- The longest search for a set of 39 or 40, among 9,900 starts for each grade and `--fault`. The
  worst reads 1,121 seeds, each takes about 0.2 s or less, and all nine lists match a separate model.
- Disks that fail, simulated with strace: full, read-only, over quota, no locks, no hard links, and
  errors in listing, syncing, closing and renaming. Each saved the whole set, or exited with 1 and
  printed no list. Twelve races on a simulated shared folder never mixed two sets.
- Folders named by `.`, by `..` after a link, or with a newline or bytes that aren't UTF-8, a deleted
  working folder, oddly written seeds and flags, and a slow pipe that doesn't block.
- A single hard key and a `keys.html`, printed to PDF on A4 and US Letter. Neither is shrunk, and
  the row and column labels measure 8.5 points.

Not tried: other browsers, real paper, and a real shared folder.

### For the owner to decide
5. **Should the card numbers on a key's walks be larger?** On a hard key, such as `--grade hard
   --seed 303 --key`, they print at about 6 points. That's the size at which you had the row and
   column labels raised to 8. No rule covers these numbers, but they tie each arrow to its card.
6. **Is README.md's warning about shared folders enough?** The gap is real. With hard links and the
   safe kind of rename both refused, and the save slowed down, a `puzzle-01.svg` that another program
   made at that moment was replaced, and the command exited with 0. It takes the same name at the
   same instant, and a second run of this program didn't cause it.

On question 3: the third cause turns up in every grade. Of a million seeds each, it's 18 easy, 2
medium (840788 and 882175) and 1 hard (877833).
