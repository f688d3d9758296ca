"""A dog that's written from the rules on the sheet, and shares no code with the program.

A card is its words, such as "STEP 2". Squares and headings are as in pictures.py.
"""
from collections import namedtuple

from pictures import Arrow, Track, direction, numbers

# The words that the dog below was written from. If a sheet's words change, read the dog against
# the new ones before you copy them here.
RULES = """
    STEP Take 1, 2 or 3 steps forward. A step goes to the next square.
    TURN Stay on the square, and make a quarter turn to the dog’s own left or right.
    REPEAT The next 2, 3 or 4 cards make a loop. Play the loop 2, 3 or 4 times in all, then go on.
        A loop can’t hold another REPEAT, or reach past the last card.
    Ice A step onto ice slides the dog straight on to the first square with no ice.
        The whole slide counts as one step.
    Crash Stepping or sliding into a rock or the fence is a crash. The walk has failed.
    Kennel The dog must be on the kennel after the last card. Passing it isn’t enough.
"""
DECK = ["STEP 1", "STEP 2", "STEP 3", "TURN LEFT", "TURN RIGHT"] + [
    f"REPEAT next {span} cards {times} times" for span in (2, 3, 4) for times in (2, 3, 4)
]

# `ending` is "home", "lost" or "crash". `moves` counts the step cards that were begun, and
# `last_card` is the number of the last of them.
Walk = namedtuple("Walk", "ending stop moves last_card track")


def written_out(cards, at=0):
    """Lists the indexes of the cards in the order that they're played, if they can be."""
    if at == len(cards):
        return []
    if cards[at].startswith("REPEAT"):
        span, times = numbers(cards[at])
        loop = list(range(at + 1, at + 1 + span))
        if loop[-1] >= len(cards) or any(cards[held].startswith("REPEAT") for held in loop):
            return None
        first, rest = loop * times, written_out(cards, at + 1 + span)
    else:
        first, rest = [at], written_out(cards, at + 1)
    return None if rest is None else first + rest


def play(yard, cards):
    """Returns the walk, with the track that a key should draw, or None if there isn't one."""
    ground, dog, heading, kennel = yard
    order = written_out(cards)
    if order is None:
        return None
    arrows, moves, last_card = [], 0, None
    for at in order:
        if cards[at].startswith("TURN"):
            heading *= 1j if cards[at] == "TURN RIGHT" else -1j
            continue
        moves, last_card = moves + 1, at + 1
        for taken in range(numbers(cards[at])[0]):
            before, dog = dog, dog + heading
            slides = ground.get(dog) == "ice"
            while ground.get(dog) == "ice":
                dog += heading
            crashes = ground.get(dog) != "grass"
            card_number = last_card if taken == 0 or crashes else None
            arrows.append(Arrow(before, dog, slides, card_number, crashes))
            if crashes:
                return Walk("crash", dog - heading, moves, last_card, Track(arrows, []))
    return Walk("home" if dog == kennel else "lost", dog, moves, last_card, Track(arrows, [dog]))


def squares_of(walk):
    squares = [walk.track.arrows[0].leaves]
    for arrow in walk.track.arrows:
        while squares[-1] != arrow.reaches:
            squares.append(squares[-1] + direction(arrow.leaves, arrow.reaches))
    return squares


def scenery_of(yard, route):
    return {yard.ground[square] for square in yard.ground.keys() - squares_of(route)}


def swaps_to_kennel(yard, printed):
    """A child might count a crash on the kennel as getting home, so those are listed too."""
    swaps = [
        (at, printed[:at] + [card] + printed[at + 1 :])
        for at in range(len(printed))
        for card in DECK
    ]
    tries = [(at, cards, walk) for at, cards in swaps if (walk := play(yard, cards))]
    return [tried for tried in tries if tried[2].stop == yard.kennel]


def solve(yard, printed):
    """Returns the wrong card's index, the corrected cards and their walk."""
    [(at, corrected, route)] = swaps_to_kennel(yard, printed)
    assert route.ending == "home"
    return at, corrected, route
