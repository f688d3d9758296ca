# Reviews

## 2027-01-08, at 0e5cc65
No bug found.

### Tried
- 10,000 seeds of each grade, up to the largest, read from the SVG and solved by a separate dog,
  both usual and plain. Each has one repair, the right answer and crash caption, and a first-move
  crash only in easy. Each plain yard has the fewest rocks, and is the same on its sheet and key.
- 300 class sets, half of them plain, with each `--fault`, up to 40 puzzles, and seeds that wrap to
  0. The lists match README.md's rules, and the saved pages match the single ones. The slowest took
  0.15 s.
- 3,000 usual pages and a set of 40, which are byte for byte what they were before `--plain`.
- Odd counts, seeds and folder names, links, folders in use, one set inside another, 60 races for
  one folder, a save cut short, Ctrl-C, and full or closed output. Nothing was overwritten or mixed.
- Nine pages looked at in Chromium, and a plain set of 40 with 20-digit seeds printed to PDF on A4
  and US Letter.

Not tried: other browsers, real paper, and the shared folders that README.md warns of.

### For the owner to decide
1. **Should a save that stops partway clean up after itself?** It leaves its files, as NOTES.md
   says. After Ctrl-C during `--set hard=40 --seed 1 --out class`, it can also leave a hidden one,
   such as `.key-14.svg.bb3e40992c33dcf6.saving~`. A teacher who deletes all that they can see and
   tries again is still told "the folder isn't empty".
2. **Should a second `--set` be refused?** `--set easy=2 --set hard=1 --out class` saves just the
   hard puzzle, with no warning. NOTES.md allows that, but a teacher may have meant all three.
3. **Should a yard keep its puzzle when it's short of ice for a third cause?** You accepted two. In
   easy 73148, the route's ice is 25% of the yard, and the rock on D1 covers the only other square
   of it, so all the ice that shows is on the way home. Of the first 150,000 easy seeds, 97991 and
   113931 are the same. The puzzles are sound, and sets and random seeds pass over them.
4. **Should a plain yard keep a rock that only stops a crash on the kennel?** This is NOTES.md's
   open question. Plain easy 61 keeps B1, though without it the walks are the same and there's
   still one repair. Of 10,000 plain yards a grade, 353 easy, 678 medium and 807 hard ones would
   have fewer rocks without that rule.
