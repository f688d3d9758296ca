#!/usr/bin/env python3
"""Works out each plain yard from the usual sheet, and checks the plain sheet and its key."""
import sys
from itertools import combinations

from dog import play, swaps_to_kennel
from seeds import NO_SPARE_ICE_SEEDS, USUAL_SEEDS, extra_seeds
from sheets import GRADES, check_each, check_puzzle, read_puzzle


def plainest(usual, printed):
    """Returns the first yard with the fewest rocks that has the same answer and walks."""
    rocks = [at for at, ground in usual.ground.items() if ground == "rock"]
    rocks.sort(key=lambda at: (at.imag, at.real))
    failed, answers = play(usual, printed), swaps_to_kennel(usual, printed)
    for count in range(len(rocks) + 1):
        for kept in combinations(rocks, count):
            cleared = {at: "grass" for at in rocks if at not in kept}
            yard = usual._replace(ground=usual.ground | cleared)
            if play(yard, printed) == failed and swaps_to_kennel(yard, printed) == answers:
                return yard


def check_plain(grade, seed):
    legend, usual, printed = read_puzzle(grade, seed)
    assert read_puzzle(grade, seed, is_plain=True) == (legend, plainest(usual, printed), printed)
    check_puzzle(grade, seed, is_plain=True)


for grade in GRADES:
    seeds = [*USUAL_SEEDS, *NO_SPARE_ICE_SEEDS[grade], *extra_seeds(sys.argv[1:])]
    check_each(check_plain, grade, seeds)
