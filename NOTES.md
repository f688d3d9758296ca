# Notes

## Open questions about the spec
- **Does "kept for the easiest grade" mean that every easy puzzle crashes on its first move?** We
  read it as "only there". Easy puzzles have a mix of faults, since a child would soon learn to
  look at nothing but the first cards.
- **What is "the very first move"?** We take the widest reading: the whole of the first STEP card
  that is played, with its slides, however many turns come before it.
- **What happens when a slide meets an obstacle or the fence?** The dog crashes, as it does on
  grass, so that children have one rule about crashing and not two.

## Rules that must always hold
1. The cards as printed never get the dog to the kennel.
2. Exactly one swap of one card gets the dog to the kennel, and it's the one that the key gives.
3. The dog slides as the printed rule says, in the puzzle and in both of the key's walks.
4. Only an easy puzzle can crash on the very first move.
5. The corrected walk slides on ice, and never goes through an obstacle or the fence.
6. A grade and a seed always give the same puzzle, so a key that's printed later fits its sheet.
