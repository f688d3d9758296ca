"""The seeds whose sheets the scripts read.

read_the_sheets.py has fingerprints of the usual seeds and those with no spare ice, so leave those
two lists as they are. You can add to the crowded ones.
"""

USUAL_COUNT = 100
USUAL_SEEDS = [*range(USUAL_COUNT), 999_999, 2**32, 2**63, 2**64 - 1]

# These yards show no ice off the corrected walk. In some, a rock covers the only spare ice.
NO_SPARE_ICE_SEEDS = {
    "easy": [1464, 12128, 47904, 73148],
    "medium": [3510, 55820, 840788],
    "hard": [2236, 877833],
}

# These keys are hard to lay out clearly.
CROWDED_SEEDS = {
    "easy": [1464],  # The dog hits the fence by A6, right beside the number of its row.
    "medium": [303],  # Its card numbers were once too small to read.
    # With the usual seeds, these show each way that a disc or a burst shares a square with another,
    # or with an arrowhead, in the first million. Seed 303 has a 10 on a disc and on a burst.
    "hard": [
        102, 184, 206, 217, 242, 263, 298, 302, 303, 311, 315, 334, 355, 364, 423, 499, 501, 506,
        507, 513, 681, 696, 812, 979, 1060, 1066, 1072, 1155, 1244, 1288, 1317, 1318, 1378, 1422,
        1442, 1896, 2913, 3150, 3955, 6357, 7486, 8850, 9560, 10946, 12066, 14377, 20982, 42583,
        52671,
    ],
}


def extra_seeds(arguments):
    """A script's argument raises the count, for a longer run by hand."""
    return range(USUAL_COUNT, int(arguments[0]) if arguments else 0)
