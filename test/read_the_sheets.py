#!/usr/bin/env python3
"""Solves the built program's puzzles from their SVG alone, and checks each key."""
import hashlib
import sys
from collections import namedtuple
from itertools import combinations

import pictures
from dog import DECK, RULES, play, scenery_of, solve, squares_of, written_out
from drawing import read_page
from pictures import Track, square_name
from program import single_page

# An argument raises the count, for a longer run by hand.
USUAL_COUNT = 100
EXTRA_SEEDS = range(USUAL_COUNT, int(sys.argv[1]) if len(sys.argv) > 1 else 0)
LARGE_SEEDS = [999_999, 2**32, 2**63, 2**64 - 1]
NO_SPARE_ICE_SEEDS = {"easy": [1464, 12128], "medium": [3510], "hard": [2236]}
ROCK_ON_SPARE_ICE_SEEDS = {"easy": [47904, 73148], "medium": [55820, 840788], "hard": [877833]}

# Hard keys have the least room. With the usual seeds, these show each way that a disc or a burst
# shares a square with another, or with an arrowhead, in the first million of them.
CROWDED_HARD_SEEDS = [
    102, 184, 206, 217, 242, 263, 298, 302, 303, 311, 315, 334, 355, 364, 423, 499, 501, 506, 507,
    513, 681, 696, 812, 979, 1060, 1066, 1072, 1155, 1244, 1288, 1317, 1318, 1378, 1422, 1442, 1896,
    2913, 3150, 3955, 6357, 7486, 8850, 9560, 10946, 12066, 14377, 20982, 42583, 52671,
]

# Each covers the yards, the cards and the answers of a grade's seeds, but not how they're drawn.
# If one has to change, the keys to sheets that are already printed can't be made again.
FINGERPRINTS = {
    "easy": "1a728a191b07e45d",
    "medium": "afea1bcf44631687",
    "hard": "9dfc6c935c9df347",
}

PUZZLE_NOTES = [
    "One card is wrong, so the dog can’t get home.",
    "Replace it with a new card, so the dog ends at its kennel.",
    "It can be a different kind of card.",
    "It faces the way its arrow points.",
    "All of this is just one step!",
]
KEY_NOTES = [
    "Each arrow is one step, and dots show a slide.",
    "The numbers on a walk are card numbers.",
]

# The table in README.md.
Grade = namedtuple("Grade", "size cards repeats min_slides")
GRADES = {"easy": Grade(6, 5, 1, 1), "medium": Grade(8, 7, 1, 2), "hard": Grade(9, 10, 2, 3)}

# `summary` is the puzzle and its answer, as a line of text.
Checked = namedtuple("Checked", "summary has_spare_ice")


def caption(yard, walk):
    stop, hit = square_name(walk.stop), walk.track.arrows[-1].reaches
    if walk.ending == "home":
        return f"The dog ends at its kennel, on {stop}."
    if walk.ending == "lost":
        return f"The cards run out with the dog on {stop}."
    what = f"the rock on {square_name(hit)}" if hit in yard.ground else f"the fence by {stop}"
    return f"On card {walk.last_card}, the dog hits {what}."


def sheet(grade, seed, is_plain=False, is_key=False):
    page = read_page(single_page(grade, seed, is_plain, is_key))
    assert not any(a.overlaps(b) for a, b in combinations(page.find("yard", "program"), 2))
    return page


def check_words(page, notes, grade, seed, is_plain):
    words = " ".join(text.words for text in page.tagged("text"))
    assert words.endswith(" ".join(RULES.split())), "these aren't the rules that the dog follows"
    for note in notes + [f" {grade}, seed {seed}{', plain' * is_plain} "]:
        assert note in words, note


def read_puzzle(grade, seed, is_plain=False):
    page = sheet(grade, seed, is_plain)
    check_words(page, PUZZLE_NOTES, grade, seed, is_plain)
    [yard], [row], legend = page.find("yard"), page.find("program"), pictures.read_legend(page)
    assert pictures.outlined_cards(row) == [], "the puzzle gives its answer away"
    assert pictures.read_track(yard) == Track([], []), "the puzzle gives its route away"

    strip, slide = pictures.read_sliding_example(page, legend)
    [arrow], rings = play(strip, ["STEP 1"]).track
    assert arrow.is_dotted and slide == Track([arrow._replace(card_number=None)], rings)
    return legend, pictures.read_yard(yard, legend, GRADES[grade].size), pictures.read_cards(row)


def check_row(grade, cards):
    kinds = [card.split()[0] for card in cards]
    assert set(cards) <= set(DECK) and set(kinds) == {"STEP", "TURN", "REPEAT"}
    assert (len(cards), kinds.count("REPEAT")) == (GRADES[grade].cards, GRADES[grade].repeats)
    played = " ".join(kinds[at] for at in written_out(cards))
    assert "TURN TURN" not in played and "STEP STEP STEP" not in played and played.endswith("STEP")


def check_walk(yard, walk):
    squares = squares_of(walk)
    crossings = [frozenset(pair) for pair in zip(squares, squares[1:])]
    assert len(set(crossings)) == len(crossings), "the walk retraces itself"
    assert squares.count(yard.kennel) == (walk.ending == "home"), "the walk passes the kennel"


def check(grade, seed, is_plain=False):
    legend, yard, printed = read_puzzle(grade, seed, is_plain)
    failed = play(yard, printed)
    assert failed and failed.ending != "home"
    assert grade == "easy" or (failed.ending, failed.moves) != ("crash", 1)

    at, corrected, route = solve(yard, printed)
    assert sum(arrow.is_dotted for arrow in route.track.arrows) >= GRADES[grade].min_slides
    for cards, walk in (printed, failed), (corrected, route):
        check_row(grade, cards)
        check_walk(yard, walk)
    assert is_plain or "rock" in scenery_of(yard, route)

    key = sheet(grade, seed, is_plain, is_key=True)
    answer = f"Card {at + 1} should be {corrected[at]}."
    check_words(key, KEY_NOTES + [answer], grade, seed, is_plain)
    rows, panels = key.find("program"), key.find("yard")
    assert len(rows) == len(panels) == 2
    for title, cards in ("As printed", printed), ("Corrected", corrected):
        row = pictures.nearest(rows, key.text(title))
        assert pictures.read_cards(row) == cards and pictures.outlined_cards(row) == [at]
    for title, walk in ("The failed walk", failed), ("The corrected walk", route):
        panel = pictures.nearest(panels, key.text(title))
        assert pictures.read_yard(panel, legend, GRADES[grade].size) == yard
        assert pictures.read_track(panel) == walk.track
        assert pictures.nearest(panels, key.text(caption(yard, walk))) is panel

    squares = sorted(f"{square_name(square)} {ground}" for square, ground in yard.ground.items())
    heading = {1: "east", 1j: "south", -1: "west", -1j: "north"}[yard.heading]
    ends = [square_name(yard.dog), heading, square_name(yard.kennel)]
    summary = ", ".join(squares + ends + printed + corrected)
    return Checked(summary, "ice" in scenery_of(yard, route))


def check_all(grade, seeds):
    puzzles = []
    for seed in seeds:
        try:
            puzzles.append(check(grade, seed))
        except Exception:
            print(f"in the {grade} puzzle with seed {seed}:", file=sys.stderr)
            raise
    return puzzles


def fingerprint(puzzles):
    summaries = "\n".join(puzzle.summary for puzzle in puzzles)
    return hashlib.sha256(summaries.encode()).hexdigest()[:16]


def check_spare_ice_is_usual(grade, puzzles):
    """Any one yard may show no ice off its route. That's commonest in easy, at 1 in 1,000."""
    bare = sum(not puzzle.has_spare_ice for puzzle in puzzles)
    assert bare < len(puzzles) / 100, f"the ice gives the route away in {bare} {grade} yards"


def check_crash_beside_label():
    """On card 5, this dog hits the fence by A6, right beside the number of its row."""
    key = sheet("easy", 1464, is_key=True)
    panel = pictures.nearest(key.find("yard"), key.text("The failed walk"))
    [crash], row_number = panel.find("crash"), panel.text("6")
    assert not any(mark.holds(row_number.center) for mark in crash.marks), "the crash hides row 6"


def check_longest_answer():
    """Chromium makes this answer 527 units wide where the only font is DejaVu Sans."""
    key = sheet("medium", 2, is_key=True)
    answer = key.text("Card 4 should be REPEAT next 3 cards 2 times.")
    room = answer.ink._replace(right=answer.left + 527)
    assert [text for text in key.tagged("text") if text.touches(room)] == [answer], "overprinted"


def check_card_number_sizes():
    """The hard key has a 10 on a disc, and another on a crash."""
    for grade in "hard", "medium":
        key = sheet(grade, 303, is_key=True)
        for arrow in key.find("step", "crash"):
            for text in arrow.tagged("text"):
                assert text.printed_size >= 8, f"a card number is {text.printed_size:.1f} points"


if __name__ == "__main__":
    check_card_number_sizes()
    check_crash_beside_label()
    check_longest_answer()
    for grade, pinned in FINGERPRINTS.items():
        usual = check_all(grade, [*range(USUAL_COUNT), *LARGE_SEEDS])
        check_spare_ice_is_usual(grade, usual + check_all(grade, EXTRA_SEEDS))
        found = fingerprint(usual + check_all(grade, NO_SPARE_ICE_SEEDS[grade]))
        assert found == pinned, f"some {grade} seed no longer gives the same puzzle: {found}"
        check_all(grade, ROCK_ON_SPARE_ICE_SEEDS[grade])
    check_all("hard", CROWDED_HARD_SEEDS)
