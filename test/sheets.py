"""Reads a puzzle from its sheet, and checks it and its key against the dog's own walks."""
import sys
from collections import namedtuple
from itertools import combinations

import pictures
from dog import DECK, RULES, play, scenery_of, solve, squares_of, written_out
from drawing import read_page
from pictures import Track, square_name
from program import single_page

PUZZLE_NOTES = [
    "One card is wrong, so the dog can’t get home.",
    "Replace it with a new card, so the dog ends at its kennel.",
    "It can be a different kind of card.",
    "It faces the way its arrow points.",
    "All of this is just one step!",
]
KEY_NOTES = [
    "Each arrow is one step, and dots show a slide.",
    "The numbers on a walk are card numbers.",
]

# The table in README.md.
Grade = namedtuple("Grade", "size cards repeats min_slides")
GRADES = {"easy": Grade(6, 5, 1, 1), "medium": Grade(8, 7, 1, 2), "hard": Grade(9, 10, 2, 3)}

# `summary` is the puzzle and its answer, as a line of text.
Checked = namedtuple("Checked", "summary has_spare_ice")


def caption(yard, walk):
    stop, hit = square_name(walk.stop), walk.track.arrows[-1].reaches
    if walk.ending == "home":
        return f"The dog ends at its kennel, on {stop}."
    if walk.ending == "lost":
        return f"The cards run out with the dog on {stop}."
    what = f"the rock on {square_name(hit)}" if hit in yard.ground else f"the fence by {stop}"
    return f"On card {walk.last_card}, the dog hits {what}."


def read_sheet(grade, seed, is_plain=False, is_key=False):
    page = read_page(single_page(grade, seed, is_plain, is_key))
    assert not any(a.overlaps(b) for a, b in combinations(page.find("yard", "program"), 2))
    return page


def check_words(page, notes, grade, seed, is_plain):
    words = " ".join(text.words for text in page.tagged("text"))
    assert words.endswith(" ".join(RULES.split())), "these aren't the rules that the dog follows"
    for note in notes + [f" {grade}, seed {seed}{', plain' * is_plain} "]:
        assert note in words, note


def read_puzzle(grade, seed, is_plain=False):
    page = read_sheet(grade, seed, is_plain)
    check_words(page, PUZZLE_NOTES, grade, seed, is_plain)
    [yard], [row], legend = page.find("yard"), page.find("program"), pictures.read_legend(page)
    assert pictures.outlined_cards(row) == [], "the puzzle gives its answer away"
    assert pictures.read_track(yard) == Track([], []), "the puzzle gives its route away"

    strip, slide = pictures.read_sliding_example(page, legend)
    [arrow], rings = play(strip, ["STEP 1"]).track
    assert arrow.is_dotted and slide == Track([arrow._replace(card_number=None)], rings)
    return legend, pictures.read_yard(yard, legend, GRADES[grade].size), pictures.read_cards(row)


def check_row(grade, cards):
    kinds = [card.split()[0] for card in cards]
    assert set(cards) <= set(DECK) and set(kinds) == {"STEP", "TURN", "REPEAT"}
    assert (len(cards), kinds.count("REPEAT")) == (GRADES[grade].cards, GRADES[grade].repeats)
    played = " ".join(kinds[at] for at in written_out(cards))
    assert "TURN TURN" not in played and "STEP STEP STEP" not in played and played.endswith("STEP")


def check_walk(yard, walk):
    squares = squares_of(walk)
    crossings = [frozenset(pair) for pair in zip(squares, squares[1:])]
    assert len(set(crossings)) == len(crossings), "the walk retraces itself"
    assert squares.count(yard.kennel) == (walk.ending == "home"), "the walk passes the kennel"


def check_puzzle(grade, seed, is_plain=False):
    legend, yard, printed = read_puzzle(grade, seed, is_plain)
    failed = play(yard, printed)
    assert failed and failed.ending != "home"
    assert grade == "easy" or (failed.ending, failed.moves) != ("crash", 1)

    at, corrected, route = solve(yard, printed)
    assert sum(arrow.is_dotted for arrow in route.track.arrows) >= GRADES[grade].min_slides
    for cards, walk in (printed, failed), (corrected, route):
        check_row(grade, cards)
        check_walk(yard, walk)
    assert is_plain or "rock" in scenery_of(yard, route)

    key = read_sheet(grade, seed, is_plain, is_key=True)
    answer = f"Card {at + 1} should be {corrected[at]}."
    check_words(key, KEY_NOTES + [answer], grade, seed, is_plain)
    rows, panels = key.find("program"), key.find("yard")
    assert len(rows) == len(panels) == 2
    for title, cards in ("As printed", printed), ("Corrected", corrected):
        row = pictures.nearest(rows, key.text(title))
        assert pictures.read_cards(row) == cards and pictures.outlined_cards(row) == [at]
    for title, walk in ("The failed walk", failed), ("The corrected walk", route):
        panel = pictures.nearest(panels, key.text(title))
        assert pictures.read_yard(panel, legend, GRADES[grade].size) == yard
        assert pictures.read_track(panel) == walk.track
        assert pictures.nearest(panels, key.text(caption(yard, walk))) is panel

    squares = sorted(f"{square_name(square)} {ground}" for square, ground in yard.ground.items())
    heading = {1: "east", 1j: "south", -1: "west", -1j: "north"}[yard.heading]
    ends = [square_name(yard.dog), heading, square_name(yard.kennel)]
    summary = ", ".join(squares + ends + printed + corrected)
    return Checked(summary, "ice" in scenery_of(yard, route))


def check_each(check, grade, seeds):
    """Lists what `check` returns for each seed, and names the seed if it fails."""
    results = []
    for seed in seeds:
        try:
            results.append(check(grade, seed))
        except Exception:
            print(f"in {check.__name__}, for the {grade} puzzle with seed {seed}:", file=sys.stderr)
            raise
    return results
