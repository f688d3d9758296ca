#!/usr/bin/env python3
"""Solves the built program's puzzles from their SVG alone, and checks each key."""
import hashlib
import sys

from seeds import CROWDED_SEEDS, NO_SPARE_ICE_SEEDS, USUAL_SEEDS, extra_seeds
from sheets import check_each, check_puzzle, read_sheet

# Each covers the yards, the cards and the answers of a grade's seeds, but not how they're drawn.
# If one has to change, the keys to sheets that are already printed can't be made again.
FINGERPRINTS = {
    "easy": "27346dcc8affe9a9",
    "medium": "bb8e8d72d46b8789",
    "hard": "6c405b5e3e4c29e2",
}


def fingerprint(puzzles):
    summaries = "\n".join(puzzle.summary for puzzle in puzzles)
    return hashlib.sha256(summaries.encode()).hexdigest()[:16]


def check_spare_ice_is_usual(grade, puzzles):
    """Any one yard may show no ice off its route. That's commonest in easy, at 1 in 1,000."""
    bare = sum(not puzzle.has_spare_ice for puzzle in puzzles)
    assert bare < len(puzzles) / 100, f"the ice gives the route away in {bare} {grade} yards"


def check_longest_answer():
    """Chromium makes this answer 527 units wide where the only font is DejaVu Sans."""
    key = read_sheet("medium", 2, is_key=True)
    answer = key.text("Card 4 should be REPEAT next 3 cards 2 times.")
    room = answer.ink._replace(right=answer.left + 527)
    assert [text for text in key.tagged("text") if text.touches(room)] == [answer], "overprinted"


check_longest_answer()
for grade, pinned in FINGERPRINTS.items():
    usual = check_each(check_puzzle, grade, USUAL_SEEDS)
    extra = check_each(check_puzzle, grade, extra_seeds(sys.argv[1:]))
    check_spare_ice_is_usual(grade, usual + extra)
    found = fingerprint(usual + check_each(check_puzzle, grade, NO_SPARE_ICE_SEEDS[grade]))
    assert found == pinned, f"some {grade} seed no longer gives the same puzzle: {found}"
    check_each(check_puzzle, grade, CROWDED_SEEDS[grade])
