#!/usr/bin/env python3
"""Works out class sets by README.md's rules from single sheets, and compares what's saved."""
import functools
import math
import re
import tempfile
from collections import namedtuple
from pathlib import Path

from dog import scenery_of, solve
from drawing import read_page
from program import run, single_page
from sheets import GRADES, read_puzzle

Puzzle = namedtuple("Puzzle", "grade seed printed wrong answer steps has_spare_ice")


@functools.cache
def read_and_solve(grade, seed):
    _, yard, printed = read_puzzle(grade, seed)
    wrong, corrected, route = solve(yard, printed)
    steps, has_spare_ice = len(route.track.arrows), "ice" in scenery_of(yard, route)
    return Puzzle(grade, seed, printed, wrong, corrected[wrong], steps, has_spare_ice)


def choose(grade, count, seed, fault):
    taken = []
    while len(taken) < count:
        puzzle, seed = read_and_solve(grade, seed), (seed + 1) % 2**64
        reasons_to_pass = [
            fault and not puzzle.printed[puzzle.wrong].startswith(fault.upper()),
            puzzle.printed in [other.printed for other in taken],
            [other.wrong for other in taken].count(puzzle.wrong) == math.ceil(count / 3),
            not puzzle.has_spare_ice,
        ]
        if not any(reasons_to_pass):
            taken.append(puzzle)
    return sorted(taken, key=lambda puzzle: puzzle.steps)


def check_numbered(svg, number, puzzle, is_plain, is_key=False):
    """The page is the single one for its grade and seed, with nothing added but its number."""
    assert read_page(svg).text(f"Puzzle {number}").printed_size >= 12
    usual = single_page(puzzle.grade, puzzle.seed, is_plain, is_key)
    assert re.sub(rf"<g [^<]*<text [^<]*>Puzzle {number}</text>\s*</g>", "", svg) == usual


def check_answers(svg, lines):
    _title, *texts = sorted(read_page(svg).tagged("text"), key=lambda text: text.top)
    assert [text.words for text in texts] == lines
    assert all(text.printed_size >= 9 for text in texts), "an answer is too small to read"


def check_booklet(html, pages):
    assert html.startswith("<!doctype html>") and '<meta charset="utf-8">' in html
    assert html.endswith(f"<body>\n{''.join(pages)}</body></html>\n")
    assert not re.search(r"src=|href=|url\(|@import", html), "it needs another file"


def check_set(counts, seed, fault=None, is_plain=False):
    grades = [grade for grade in GRADES if grade in counts]
    puzzles = [puzzle for grade in grades for puzzle in choose(grade, counts[grade], seed, fault)]
    options = f"--set {','.join(f'{grade}={counts[grade]}' for grade in grades)} --seed {seed}"
    options += f" --fault {fault}" if fault else ""
    options += " --plain" if is_plain else ""
    with tempfile.TemporaryDirectory() as folder:
        listed = run(*options.split(), "--out", folder)
        files = {file.name: file.read_text("utf-8") for file in Path(folder).iterdir()}

    lines = [f"Class set: {options}"]
    for number, puzzle in enumerate(puzzles, 1):
        answer = f"Card {puzzle.wrong + 1} should be {puzzle.answer}."
        lines.append(f"{number}. {puzzle.grade}, seed {puzzle.seed}: {answer}")
        check_numbered(files[f"puzzle-{number:02}.svg"], number, puzzle, is_plain)
        check_numbered(files[f"key-{number:02}.svg"], number, puzzle, is_plain, is_key=True)
    assert listed.splitlines() == lines
    check_answers(files["answers.svg"], lines)
    assert len(files) == 2 * len(puzzles) + 3

    def pages(prefix):
        return [files[name] for name in sorted(files) if name.startswith(prefix)]

    check_booklet(files["puzzles.html"], pages("puzzle-"))
    check_booklet(files["keys.html"], pages("answers") + pages("key-"))
    assert not re.search(r"(?i)answer|--fault|card \d+ should", files["puzzles.html"])


check_set({"easy": 1}, 12128)
check_set({"easy": 12}, 1460, "turn")
check_set({"easy": 3, "medium": 3, "hard": 3}, 2236, "step")
check_set({"easy": 40}, 2**64 - 20)
check_set({"easy": 4, "medium": 3, "hard": 3}, 12127, is_plain=True)

# These have the longest lines that there can be.
check_set({"easy": 10, "medium": 15, "hard": 15}, 10**19, "repeat")
check_set({"easy": 10, "medium": 15, "hard": 15}, 10**19, "repeat", is_plain=True)
