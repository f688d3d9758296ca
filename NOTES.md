# Notes

## Open questions about the spec
None.

## Rules that must always hold
1. The cards as printed can be played, but never get the dog to the kennel.
2. Exactly one replacement of one card gets the dog to the kennel, and the key gives it. A
   replacement is any of the 14 cards that the sheet's rules allow, of the same kind or another. One
   that leaves a row that can't be played is no repair.
3. The dog slides as the printed rule says, in the puzzle and in both of the key's walks. Stepping
   or sliding into a rock or the fence is a crash. The corrected walk slides, and never crashes.
4. Only an easy puzzle can crash on the very first move, and it needn't. That move is the whole of
   the first STEP card that is played, with its slides, however many turns come before it.
5. A grade and a seed always give the same puzzle, even one with no spare ice, so a key that's
   printed later fits its sheet.
6. In every file of a class set and in its list, a puzzle's number means the same puzzle: the one
   that its printed grade and seed give.
7. A set has just the counts and the kind of fault asked for, and no two sheets with the same cards.
   No card number is the answer for more than a third of a grade's sheets, rounded up.
8. Saving a set never changes or removes a user's file, hidden or not, within README.md's limit on
   shared folders. Two runs at once never mix their sets.
9. A plain sheet and its key show the same yard. The cards, the dog, the kennel, the ice that shows,
   the answer and both walks are those of the usual puzzle for that grade and seed.
10. No value that's given on the command line is silently dropped.

## Other rules
- The dog has to be on the kennel after the last card. The failed walk never touches the kennel, the
  corrected one touches it only at its end, and no other replacement crashes while on it.
- Neither walk goes between the same two squares twice, though it may cross itself.
- Neither row of cards plays two turns or three step cards in a row, or ends on a turn, so the wrong
  card can't be spotted without following the dog.
- Some ice and rocks are only scenery, so that the yard doesn't give the route away. Every usual
  yard has a rock off the route, and the maker adds ice until it covers 26% of the yard, or the
  route and the fence wall it in. About 1 yard in 1,700 still shows no spare ice, as when the
  route's own is already 26% (easy 1464), or a rock covers the only other ice (easy 73148).
- If a plain yard has a choice of which rocks to keep, those that come first in reading order stay.
  A cleared rock leaves grass, even if there was ice under it.
- Missing folders above a set's folder are made too.
- A save that stops partway leaves the files that it had saved, which have to go before the next
  try. It may also leave a hidden, half-saved one, which the next save of that same file removes.
  If it can't be removed, or a folder or a symbolic link has its exact name, that save fails, and
  says what's in the way. On a disk with no locks it might be another run's, so there the save
  gives up after 5 seconds, and says what to remove.
