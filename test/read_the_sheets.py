#!/usr/bin/env python3
"""Solves the built program's puzzles from their SVG alone, and checks each key.

The dog here is written from the rules on the sheet, and shares no code with the program.
"""
import os
import subprocess
import sys

from drawing import read_page
from pictures import numbers, outlined_cards, read_cards, read_legend, read_track, read_yard

SEEDS = range(int(sys.argv[1]) if len(sys.argv) > 1 else 100)
# The words that the dog below was written from. If a sheet's words change, read the dog against
# the new ones before you copy them here.
RULES = """
    STEP Take 1, 2 or 3 steps forward. A step goes to the next square.
    TURN Stay on the square, and make a quarter turn to the dog’s own left or right.
    REPEAT The next 2, 3 or 4 cards make a loop. Play the loop 2, 3 or 4 times in all, then go on.
        A loop can’t hold another REPEAT, or reach past the last card.
    Ice A step onto ice slides the dog straight on to the first square with no ice.
        The whole slide counts as one step.
    Crash Stepping or sliding into a rock or the fence is a crash. The walk has failed.
    Kennel The dog must be on the kennel after the last card. Passing it isn’t enough.
"""
PUZZLE_NOTES = [
    "One card is wrong, so the dog can’t get home.",
    "Replace it with a new card, so the dog ends at its kennel.",
    "It can be a different kind of card.",
    "It faces the way its arrow points.",
    "All of this is just one step!",
]
KEY_NOTES = [
    "Each arrow is one step, and dots show a slide.",
    "The numbers on a walk are card numbers.",
]
DECK = ["STEP 1", "STEP 2", "STEP 3", "TURN LEFT", "TURN RIGHT"] + [
    f"REPEAT next {span} cards {times} times" for span in (2, 3, 4) for times in (2, 3, 4)
]
YARD_SIZES = {"easy": 6, "medium": 8, "hard": 9}


def written_out(cards):
    if not cards:
        return []
    if cards[0].startswith("REPEAT"):
        span, times = numbers(cards[0])
        loop = cards[1 : 1 + span]
        if len(loop) < span or any(card.startswith("REPEAT") for card in loop):
            return None
        first, rest = loop * times, written_out(cards[1 + span :])
    else:
        first, rest = cards[:1], written_out(cards[1:])
    return None if rest is None else first + rest


def play(yard, cards):
    """Returns how the walk ends, and its track."""
    ground, dog, heading, kennel = yard
    plays = written_out(cards)
    if plays is None:
        return "unplayable", []
    track, moves = [], 0
    for card in plays:
        if card.startswith("TURN"):
            heading *= 1j if card == "TURN RIGHT" else -1j
            continue
        moves += 1
        for _ in range(numbers(card)[0]):
            before, dog = dog, dog + heading
            while ground.get(dog) == "ice":
                dog += heading
            crashed = ground.get(dog) != "grass"
            track.append((before, dog, crashed))
            if crashed:
                return ("first move crash" if moves == 1 else "crash"), track
    return ("home" if dog == kennel else "lost"), track


def sheet(*arguments):
    return read_page(subprocess.check_output([os.environ["PROGRAM"], *arguments]))


def check_words(page, notes, grade, seed):
    words = " ".join(text.words for text in page.tagged("text"))
    assert words.endswith(" ".join(RULES.split())), "these aren't the rules that the dog follows"
    for note in notes + [f" {grade}, seed {seed} "]:
        assert note in words, note


def check(grade, seed):
    puzzle = sheet("--grade", grade, "--seed", str(seed))
    check_words(puzzle, PUZZLE_NOTES, grade, seed)
    legend, size = read_legend(puzzle), YARD_SIZES[grade]
    [yard] = [read_yard(picture, legend, size) for picture in puzzle.find("yard")]
    [printed] = map(read_cards, puzzle.find("program"))
    assert outlined_cards(puzzle.find("program")[0]) == [], "the puzzle gives its answer away"
    assert set(printed) <= set(DECK)
    assert {card.split()[0] for card in printed} == {"STEP", "TURN", "REPEAT"}
    assert read_track(puzzle.find("yard")[0]) == []

    ending, failed_track = play(yard, printed)
    assert ending in ("crash", "lost") or (ending, grade) == ("first move crash", "easy"), ending

    swaps = [
        (at, printed[:at] + [card] + printed[at + 1 :])
        for at in range(len(printed))
        for card in DECK
    ]
    [(at, corrected)] = [swap for swap in swaps if play(yard, swap[1])[0] == "home"]
    corrected_track = play(yard, corrected)[1]
    assert any(abs(reached - left) > 1 for left, reached, _ in corrected_track), "no slide"

    key = sheet("--grade", grade, "--seed", str(seed), "--key")
    check_words(key, KEY_NOTES, grade, seed)
    assert key.text(f"Card {at + 1} should be {corrected[at]}.")
    assert list(map(read_cards, key.find("program"))) == [printed, corrected]
    assert list(map(outlined_cards, key.find("program"))) == [[at], [at]]
    assert [read_yard(picture, legend, size) for picture in key.find("yard")] == [yard, yard]
    assert list(map(read_track, key.find("yard"))) == [failed_track, corrected_track]


for grade in ("easy", "medium", "hard"):
    for seed in SEEDS:
        try:
            check(grade, seed)
        except Exception:
            print(f"in the {grade} puzzle with seed {seed}:", file=sys.stderr)
            raise
