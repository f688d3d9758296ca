"""Measures shapes with straight sides, each given as a list of its corners."""
import cmath


def sides(corners):
    return zip(corners, corners[1:] + corners[:1])


def points_around(corners):
    return [start + (end - start) * part / 8 for start, end in sides(corners) for part in range(8)]


def distance_to_side(point, start, end):
    along = min(max(((point - start) / (end - start)).real, 0), 1)
    return abs(point - start - along * (end - start))


def depth(corners, point):
    """Returns how far inside the point is, which is negative if it's outside."""
    distance = min(distance_to_side(point, *side) for side in sides(corners))
    angles = [cmath.phase((b - point) * (a - point).conjugate()) for a, b in sides(corners)]
    return distance if abs(sum(angles)) > cmath.pi else -distance


def gap(corners, point):
    """Returns how far outside the point is, which is negative if it's inside."""
    return -depth(corners, point)
