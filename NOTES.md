# Notes

## Open questions about the spec
- **Does "kept for the easiest grade" mean that every easy puzzle crashes on its first move?** We
  read it as "only there". Easy puzzles have a mix of faults, since a child would soon learn to
  look at nothing but the first cards.
- **What is "the very first move"?** We take the widest reading: the whole of the first STEP card
  that is played, with its slides, however many turns come before it.
- **What happens when a slide meets an obstacle or the fence?** The dog crashes, as it does on
  grass, so that children have one rule about crashing and not two.
- **Is it worth changing a few seeds' puzzles to give every yard enough ice off the route?** The
  maker adds ice until it covers 26% of the yard, and that can go two ways that weren't meant.
  They're still sound puzzles, and mending them would break rule 6, so we don't. Passing over such
  seeds when we choose one at random would keep that rule.
  - About 1 yard in 1,700 has no ice off the route, such as easy 1464, medium 3510 and hard 2236.
    Nearly always, that's because the route's own ice is already 26%.
  - The ice stops spreading early if the route and the fence wall it in, as in 1 easy yard in 120,
    1 medium in 800 and 1 hard in 1,300. Easy 12128 has one square of ice on show, and a rock on its
    only other.

## Rules that must always hold
1. The cards as printed never get the dog to the kennel.
2. Exactly one replacement of one card gets the dog to the kennel, and the key gives it.
3. The dog slides as the printed rule says, in the puzzle and in both of the key's walks.
4. Only an easy puzzle can crash on the very first move.
5. The corrected walk slides on ice, and never goes through an obstacle or the fence.
6. A grade and a seed always give the same puzzle, so a key that's printed later fits its sheet.

## Other rules
- A replacement is any of the 14 cards that the sheet's rules allow, of the same kind or another.
- A repeat that holds another, or reaches past the last card, can't be played and is no repair. The
  printed cards can always be played.
- The dog has to be on the kennel after the last card. The failed walk never touches the kennel, the
  corrected one touches it only at its end, and no other replacement crashes while on it.
- Neither walk goes between the same two squares twice, though it may cross itself.
- Neither row of cards plays two turns or three step cards in a row, or ends on a turn, so the wrong
  card can't be spotted without following the dog.
- Some ice and rocks are only scenery, so that the yard doesn't give the route away. A few
  seeds have no such ice (see the last open question).
