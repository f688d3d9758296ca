#!/usr/bin/env python3
"""Solves the built program's puzzles from their SVG alone, and checks each key.

The dog here is written from the rules on the sheet, and shares no code with the program.
"""
import hashlib
import os
import subprocess
import sys
from collections import namedtuple
from itertools import combinations

import pictures
from drawing import read_page
from pictures import Arrow, Track, numbers, square_name

# An argument raises the count, for a longer run by hand.
USUAL_COUNT = 100
EXTRA_SEEDS = range(USUAL_COUNT, int(sys.argv[1]) if len(sys.argv) > 1 else 0)
LARGE_SEEDS = [999_999, 2**32, 2**63, 2**64 - 1]
NO_SPARE_ICE_SEEDS = {"easy": [1464, 12128], "medium": [3510], "hard": [2236]}
ROCK_ON_SPARE_ICE_SEEDS = {"easy": [47904, 73148], "medium": [55820, 840788], "hard": [877833]}

# Hard keys have the least room. With the usual seeds, these show each way that a disc or a burst
# shares a square with another, or with an arrowhead, in the first million of them.
CROWDED_HARD_SEEDS = [
    102, 184, 206, 217, 242, 263, 298, 302, 303, 311, 315, 334, 355, 364, 423, 499, 501, 506, 507,
    513, 681, 696, 812, 979, 1060, 1066, 1072, 1155, 1244, 1288, 1317, 1318, 1378, 1422, 1442, 1896,
    2913, 3150, 3955, 6357, 7486, 8850, 9560, 10946, 12066, 14377, 20982, 42583, 52671,
]

# Each covers the yards, the cards and the answers of a grade's seeds, but not how they're drawn.
# If one has to change, the keys to sheets that are already printed can't be made again.
FINGERPRINTS = {
    "easy": "1a728a191b07e45d",
    "medium": "afea1bcf44631687",
    "hard": "9dfc6c935c9df347",
}

# The words that the dog below was written from. If a sheet's words change, read the dog against
# the new ones before you copy them here.
RULES = """
    STEP Take 1, 2 or 3 steps forward. A step goes to the next square.
    TURN Stay on the square, and make a quarter turn to the dog’s own left or right.
    REPEAT The next 2, 3 or 4 cards make a loop. Play the loop 2, 3 or 4 times in all, then go on.
        A loop can’t hold another REPEAT, or reach past the last card.
    Ice A step onto ice slides the dog straight on to the first square with no ice.
        The whole slide counts as one step.
    Crash Stepping or sliding into a rock or the fence is a crash. The walk has failed.
    Kennel The dog must be on the kennel after the last card. Passing it isn’t enough.
"""
PUZZLE_NOTES = [
    "One card is wrong, so the dog can’t get home.",
    "Replace it with a new card, so the dog ends at its kennel.",
    "It can be a different kind of card.",
    "It faces the way its arrow points.",
    "All of this is just one step!",
]
KEY_NOTES = [
    "Each arrow is one step, and dots show a slide.",
    "The numbers on a walk are card numbers.",
]
DECK = ["STEP 1", "STEP 2", "STEP 3", "TURN LEFT", "TURN RIGHT"] + [
    f"REPEAT next {span} cards {times} times" for span in (2, 3, 4) for times in (2, 3, 4)
]

# The table in README.md.
Grade = namedtuple("Grade", "size cards repeats min_slides")
GRADES = {"easy": Grade(6, 5, 1, 1), "medium": Grade(8, 7, 1, 2), "hard": Grade(9, 10, 2, 3)}

# `ending` is "home", "lost" or "crash". `moves` counts the step cards that were begun, and
# `last_card` is the number of the last of them.
Walk = namedtuple("Walk", "ending stop moves last_card track")

# `summary` is the puzzle and its answer, as a line of text.
Checked = namedtuple("Checked", "summary has_spare_ice")


def written_out(cards, at=0):
    """Lists the indexes of the cards in the order that they're played, if they can be."""
    if at == len(cards):
        return []
    if cards[at].startswith("REPEAT"):
        span, times = numbers(cards[at])
        loop = list(range(at + 1, at + 1 + span))
        if loop[-1] >= len(cards) or any(cards[held].startswith("REPEAT") for held in loop):
            return None
        first, rest = loop * times, written_out(cards, at + 1 + span)
    else:
        first, rest = [at], written_out(cards, at + 1)
    return None if rest is None else first + rest


def play(yard, cards):
    """Returns the walk, with the track that a key should draw, or None if there isn't one."""
    ground, dog, heading, kennel = yard
    order = written_out(cards)
    if order is None:
        return None
    arrows, moves, last_card = [], 0, None
    for at in order:
        if cards[at].startswith("TURN"):
            heading *= 1j if cards[at] == "TURN RIGHT" else -1j
            continue
        moves, last_card = moves + 1, at + 1
        for taken in range(numbers(cards[at])[0]):
            before, dog = dog, dog + heading
            slides = ground.get(dog) == "ice"
            while ground.get(dog) == "ice":
                dog += heading
            crashes = ground.get(dog) != "grass"
            card_number = last_card if taken == 0 or crashes else None
            arrows.append(Arrow(before, dog, slides, card_number, crashes))
            if crashes:
                return Walk("crash", dog - heading, moves, last_card, Track(arrows, []))
    return Walk("home" if dog == kennel else "lost", dog, moves, last_card, Track(arrows, [dog]))


def caption(yard, walk):
    stop, hit = square_name(walk.stop), walk.track.arrows[-1].reaches
    if walk.ending == "home":
        return f"The dog ends at its kennel, on {stop}."
    if walk.ending == "lost":
        return f"The cards run out with the dog on {stop}."
    what = f"the rock on {square_name(hit)}" if hit in yard.ground else f"the fence by {stop}"
    return f"On card {walk.last_card}, the dog hits {what}."


def sheet(*arguments):
    page = read_page(subprocess.check_output([os.environ["PROGRAM"], *arguments]))
    assert not any(a.overlaps(b) for a, b in combinations(page.find("yard", "program"), 2))
    return page


def options(grade, seed, is_plain):
    return ["--grade", grade, "--seed", str(seed)] + ["--plain"] * is_plain


def check_words(page, notes, grade, seed, is_plain):
    words = " ".join(text.words for text in page.tagged("text"))
    assert words.endswith(" ".join(RULES.split())), "these aren't the rules that the dog follows"
    for note in notes + [f" {grade}, seed {seed}{', plain' * is_plain} "]:
        assert note in words, note


def read_puzzle(grade, seed, is_plain=False):
    page = sheet(*options(grade, seed, is_plain))
    check_words(page, PUZZLE_NOTES, grade, seed, is_plain)
    [yard], [row], legend = page.find("yard"), page.find("program"), pictures.read_legend(page)
    assert pictures.outlined_cards(row) == [], "the puzzle gives its answer away"
    assert pictures.read_track(yard) == Track([], []), "the puzzle gives its route away"

    strip, slide = pictures.read_sliding_example(page, legend)
    [arrow], rings = play(strip, ["STEP 1"]).track
    assert arrow.is_dotted and slide == Track([arrow._replace(card_number=None)], rings)
    return legend, pictures.read_yard(yard, legend, GRADES[grade].size), pictures.read_cards(row)


def check_row(grade, cards):
    kinds = [card.split()[0] for card in cards]
    assert set(cards) <= set(DECK) and set(kinds) == {"STEP", "TURN", "REPEAT"}
    assert (len(cards), kinds.count("REPEAT")) == (GRADES[grade].cards, GRADES[grade].repeats)
    played = " ".join(kinds[at] for at in written_out(cards))
    assert "TURN TURN" not in played and "STEP STEP STEP" not in played and played.endswith("STEP")


def squares_of(walk):
    squares = [walk.track.arrows[0].leaves]
    for arrow in walk.track.arrows:
        while squares[-1] != arrow.reaches:
            squares.append(squares[-1] + pictures.direction(arrow.leaves, arrow.reaches))
    return squares


def check_walk(yard, walk):
    squares = squares_of(walk)
    crossings = [frozenset(pair) for pair in zip(squares, squares[1:])]
    assert len(set(crossings)) == len(crossings), "the walk retraces itself"
    assert squares.count(yard.kennel) == (walk.ending == "home"), "the walk passes the kennel"


def scenery_of(yard, route):
    return {yard.ground[square] for square in yard.ground.keys() - squares_of(route)}


def swaps_to_kennel(yard, printed):
    """A child might count a crash on the kennel as getting home, so those are listed too."""
    swaps = [
        (at, printed[:at] + [card] + printed[at + 1 :])
        for at in range(len(printed))
        for card in DECK
    ]
    tries = [(at, cards, walk) for at, cards in swaps if (walk := play(yard, cards))]
    return [tried for tried in tries if tried[2].stop == yard.kennel]


def check(grade, seed, is_plain=False):
    legend, yard, printed = read_puzzle(grade, seed, is_plain)
    failed = play(yard, printed)
    assert failed and failed.ending != "home"
    assert grade == "easy" or (failed.ending, failed.moves) != ("crash", 1)

    [(at, corrected, route)] = swaps_to_kennel(yard, printed)
    assert route.ending == "home"
    assert sum(arrow.is_dotted for arrow in route.track.arrows) >= GRADES[grade].min_slides
    for cards, walk in (printed, failed), (corrected, route):
        check_row(grade, cards)
        check_walk(yard, walk)
    assert is_plain or "rock" in scenery_of(yard, route)

    key = sheet(*options(grade, seed, is_plain), "--key")
    answer = f"Card {at + 1} should be {corrected[at]}."
    check_words(key, KEY_NOTES + [answer], grade, seed, is_plain)
    rows, panels = key.find("program"), key.find("yard")
    assert len(rows) == len(panels) == 2
    for title, cards in ("As printed", printed), ("Corrected", corrected):
        row = pictures.nearest(rows, key.text(title))
        assert pictures.read_cards(row) == cards and pictures.outlined_cards(row) == [at]
    for title, walk in ("The failed walk", failed), ("The corrected walk", route):
        panel = pictures.nearest(panels, key.text(title))
        assert pictures.read_yard(panel, legend, GRADES[grade].size) == yard
        assert pictures.read_track(panel) == walk.track
        assert pictures.nearest(panels, key.text(caption(yard, walk))) is panel

    squares = sorted(f"{square_name(square)} {ground}" for square, ground in yard.ground.items())
    heading = {1: "east", 1j: "south", -1: "west", -1j: "north"}[yard.heading]
    ends = [square_name(yard.dog), heading, square_name(yard.kennel)]
    summary = ", ".join(squares + ends + printed + corrected)
    return Checked(summary, "ice" in scenery_of(yard, route))


def check_all(grade, seeds):
    puzzles = []
    for seed in seeds:
        try:
            puzzles.append(check(grade, seed))
        except Exception:
            print(f"in the {grade} puzzle with seed {seed}:", file=sys.stderr)
            raise
    return puzzles


def fingerprint(puzzles):
    summaries = "\n".join(puzzle.summary for puzzle in puzzles)
    return hashlib.sha256(summaries.encode()).hexdigest()[:16]


def check_spare_ice_is_usual(grade, puzzles):
    """Any one yard may show no ice off its route. That's commonest in easy, at 1 in 1,000."""
    bare = sum(not puzzle.has_spare_ice for puzzle in puzzles)
    assert bare < len(puzzles) / 100, f"the ice gives the route away in {bare} {grade} yards"


def check_crash_beside_label():
    """On card 5, this dog hits the fence by A6, right beside the number of its row."""
    key = sheet("--grade", "easy", "--seed", "1464", "--key")
    panel = pictures.nearest(key.find("yard"), key.text("The failed walk"))
    [crash], row_number = panel.find("crash"), panel.text("6")
    assert not any(mark.holds(row_number.center) for mark in crash.marks), "the crash hides row 6"


def check_longest_answer():
    """Chromium makes this answer 527 units wide where the only font is DejaVu Sans."""
    key = sheet("--grade", "medium", "--seed", "2", "--key")
    answer = key.text("Card 4 should be REPEAT next 3 cards 2 times.")
    room = answer.ink._replace(right=answer.left + 527)
    assert [text for text in key.tagged("text") if text.touches(room)] == [answer], "overprinted"


def check_card_number_sizes():
    """The hard key has a 10 on a disc, and another on a crash."""
    for grade in "hard", "medium":
        key = sheet("--grade", grade, "--seed", "303", "--key")
        for arrow in key.find("step", "crash"):
            for text in arrow.tagged("text"):
                assert text.printed_size >= 8, f"a card number is {text.printed_size:.1f} points"


if __name__ == "__main__":
    check_card_number_sizes()
    check_crash_beside_label()
    check_longest_answer()
    for grade, pinned in FINGERPRINTS.items():
        usual = check_all(grade, [*range(USUAL_COUNT), *LARGE_SEEDS])
        check_spare_ice_is_usual(grade, usual + check_all(grade, EXTRA_SEEDS))
        found = fingerprint(usual + check_all(grade, NO_SPARE_ICE_SEEDS[grade]))
        assert found == pinned, f"some {grade} seed no longer gives the same puzzle: {found}"
        check_all(grade, ROCK_ON_SPARE_ICE_SEEDS[grade])
    check_all("hard", CROWDED_HARD_SEEDS)
