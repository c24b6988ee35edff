"""The undivided solution in exact fractions, which shares no code with the program."""
from fractions import Fraction


def solve(size, fixed, observations):
    """Returns the heights, and the inverse of the normal matrix with zeros for the benchmarks."""
    rows = [[Fraction(0)] * (2 * size + 1) for _ in range(size)]
    for a, b, difference, weight in observations:
        for mark, other, sign in [(a, b, -1), (b, a, 1)]:
            if mark not in fixed:
                rows[mark][mark] += weight
                rows[mark][other] -= weight
                rows[mark][-1] += sign * weight * difference
    for mark in range(size):
        if mark in fixed:
            rows[mark][mark], rows[mark][-1] = Fraction(1), fixed[mark]
        else:
            rows[mark][size + mark] = Fraction(1)

    for pivot in range(size):
        rows[pivot] = [entry / rows[pivot][pivot] for entry in rows[pivot]]
        for mark, row in enumerate(rows):
            if mark != pivot:
                rows[mark] = [entry - row[pivot] * above for entry, above in zip(row, rows[pivot])]
    return [row[-1] for row in rows], [row[size:-1] for row in rows]
