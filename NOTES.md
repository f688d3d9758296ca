# Notes

## Open questions about the spec
None.

## Rules that must always hold
1. The cards as printed never get the dog to the kennel.
2. Exactly one replacement of one card gets the dog to the kennel, and the key gives it.
3. The dog slides as the printed rule says, in the puzzle and in both of the key's walks. Sliding
   into a rock or the fence is a crash.
4. Only an easy puzzle can crash on the very first move, and it needn't. That move is the whole of
   the first STEP card that is played, with its slides, however many turns come before it.
5. The corrected walk slides on ice, and never goes through an obstacle or the fence.
6. A grade and a seed always give the same puzzle, so a key that's printed later fits its sheet.
7. In every file of a class set and in its list, a puzzle's number means the same puzzle: the one
   that its printed grade and seed have always given.
8. A set has just the counts and the kind of fault asked for, and no two sheets with the same cards.
   No card number is the answer for more than a third of a grade's sheets, rounded up.
9. Saving a set never changes or removes a user's file, hidden or not, within README.md's limit on
   shared folders. Two runs at once never mix their sets.
10. A plain sheet and its key show the same yard. The cards, the dog, the kennel, the ice that
    shows, the answer and both walks are those of the usual puzzle for that grade and seed.
11. No value that's given on the command line is silently dropped.

## Other rules
- A replacement is any of the 14 cards that the sheet's rules allow, of the same kind or another.
- A repeat that holds another, or reaches past the last card, can't be played and is no repair. The
  printed cards can always be played.
- The dog has to be on the kennel after the last card. The failed walk never touches the kennel, the
  corrected one touches it only at its end, and no other replacement crashes while on it.
- Neither walk goes between the same two squares twice, though it may cross itself.
- Neither row of cards plays two turns or three step cards in a row, or ends on a turn, so the wrong
  card can't be spotted without following the dog.
- Some ice and rocks are only scenery, so that the yard doesn't give the route away. Every usual
  yard has a rock off the route. A plain one may have no rock at all.
- A plain yard keeps the fewest rocks that it can. The one that the failed walk hits stays, and so do
  enough to stop every other replacement from ending on the kennel or crashing on it. If there's a
  choice, the rocks that come first in reading order stay.
- A cleared rock leaves grass, even if there was ice under it.
- The top corner of a plain sheet or key reads like "easy, seed 500, plain".
- A plain set takes the usual set's seeds, in the same order. Only the first line of its list
  differs, by ending with ` --plain`.
- The maker adds ice until it covers 26% of the yard, or the route and the fence wall it in. Rarely,
  no ice shows off the corrected walk, as when the route's own is already 26% (easy 1464), or a rock
  covers the only spare ice (easy 73148). Whatever the cause, a seed that's asked for by itself
  keeps its puzzle.
- A class set and a single puzzle's random seed both pass over a yard that shows no ice off the
  corrected walk, which is about 1 in 1,700. Ice under a rock doesn't show.
- The row and column labels on every key, and the card numbers on its walks, print at 8 points or
  more. Each card number fits inside its disc or burst. No disc or burst hides any part of another
  number, a label or an arrowhead.
- Missing folders above a set's folder are made too.
- A save that stops partway leaves the files that it had saved, which have to go before the next
  try. It may also leave a hidden, half-saved one, which the next save of that same file removes.
  If it can't be removed, or a folder or a symbolic link has its exact name, that save fails, and
  says what's in the way. On a disk with no locks it might be another run's, so there the save
  gives up after 5 seconds, and says what to remove.
