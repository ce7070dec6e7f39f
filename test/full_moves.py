#!/usr/bin/env python3
"""Gives a full show counts, and works out every move again from the printed directions, in
exact fractions. Then it does the same for a move across very many sets."""
import random
import re
from collections import defaultdict
from fractions import Fraction
from itertools import accumulate, permutations
from math import floor, isqrt

from printed import landmarks_of, read_sheets, table_cells
from program import run
from shows import make_show, write_show

HALF = Fraction(1, 2)


def step_size(start, end, counts):
    if start == end:
        return "Hold"
    length_squared = (end[0] - start[0]) ** 2 + (end[1] - start[1]) ** 2
    twentieths = isqrt((20 * 8 * counts) ** 2 // length_squared)
    whole, tenth = divmod((twentieths + 1) // 2, 10)
    return f"{whole}.{tenth} to 5".replace(".0", "")


def middle_of(start, end, landmarks, fraction):
    """Returns the nearest mark to the middle, and the landmark that it counts from."""
    x, y = Fraction(start[0] + end[0], 2), Fraction(start[1] + end[1], 2)
    name, line = min(landmarks.items(), key=lambda landmark: abs(landmark[1] - y))
    outward = floor(abs(x) / fraction + HALF) * fraction
    back = floor((y - line) / fraction + HALF) * fraction
    return (outward if x > 0 else -outward, line + back), name


def crowded_pairs(places, fraction):
    """Returns each pair on one spot, both ways round. Marks only differ from front to back."""
    files = defaultdict(list)
    for (number, performer), (x, y) in places.items():
        files[number, x].append((performer, y))
    return {(number, a, b) for (number, _), file in files.items()
            for (a, a_y), (b, b_y) in permutations(file, 2) if abs(a_y - b_y) < fraction}


def moves_in(lines):
    """Yields each move's set and performer, with the lines that it goes from and to."""
    for (number, performer), line in lines.items():
        if line.previous_set is not None:
            yield number, performer, lines[line.previous_set, performer], line


def check_moves(lines, counts):
    for line in lines.values():
        if line.previous_set is None:
            assert (line.counts, line.step_size, line.halfway) == ("-", "-", None)

    totals = list(accumulate(counts))
    for number, _, start, end in moves_in(lines):
        assert int(end.counts) == totals[number] - totals[end.previous_set]
        assert end.step_size == step_size(start.spot, end.spot, int(end.counts))


def check_halfway_lines(lines, level, fraction):
    for number, _, start, end in moves_in(lines):
        half = end.halfway
        assert (half is not None) == (start.spot != end.spot and number == end.previous_set + 1)
        if half:
            middle = middle_of(start.spot, end.spot, landmarks_of(level), fraction)
            assert (half.spot, half.landmark) == middle
            assert (half.counts, half.step_size) == (f"at {int(end.counts) / 2:g}", "-")


def check_halfway_warnings(lines, warnings, fraction):
    """Returns how many pairs meet halfway."""
    places = {(number, performer): (end.halfway or end).spot
              for number, performer, _, end in moves_in(lines) if number == end.previous_set + 1}
    pairs = crowded_pairs(places, fraction)

    # A warning names one marcher and everyone who's on one spot with them, so it can have more.
    warned = [(int(number), crowd.split(", "))
              for number, crowd in re.findall(r"halfway to set (\d+): (.*)", warnings)]
    assert pairs <= {(number, a, b) for number, crowd in warned for a, b in permutations(crowd, 2)}
    for number, crowd in warned:
        assert any(all(a == b or (number, a, b) in pairs for b in crowd) for a in crowd)
    return len(pairs) // 2


def check_strides(lines, output):
    strides = [[str(number), performer, end.counts, end.step_size]
               for number, performer, start, end in moves_in(lines) if start.spot != end.spot]
    too_long = [row for row in strides if Fraction(row[3].split()[0]) < 5]
    too_long.sort(key=lambda row: int(row[0]))
    listed = output.splitlines()
    assert table_cells(listed[1:-2]) == too_long
    assert listed[-1] == f"Too long: {len(too_long)} of {len(strides)} moves."


def check(show, counts, level, fraction):
    """Returns how many pairs meet halfway."""
    write_show("plain.csv", show, [""] * len(counts))
    write_show("counted.csv", show, counts)
    options = ["--field", level, "--fraction", fraction]
    plain = run("sheets", "plain.csv", *options)
    counted = run("sheets", "counted.csv", "--halfway", *options)
    strides = run("strides", "counted.csv", *options)

    # Counts change no set's directions or warnings.
    plain_lines, lines = read_sheets(plain.stdout, level), read_sheets(counted.stdout, level)
    assert list(lines) == list(plain_lines)
    for marcher, line in lines.items():
        assert line._replace(counts=None, step_size=None, halfway=None) == plain_lines[marcher]
    assert re.sub(".*halfway.*\n", "", counted.stderr) == strides.stderr == plain.stderr

    check_moves(lines, counts)
    check_halfway_lines(lines, level, Fraction(fraction))
    check_strides(lines, strides.stdout)
    return check_halfway_warnings(lines, counted.stderr, Fraction(fraction))


if __name__ == "__main__":
    rng = random.Random(3)
    counts = [rng.randint(1, 96) for _ in range(101)]
    show = {row: place for row, place in make_show().items() if rng.random() < 0.97}
    assert check(show, counts, "high-school", "1/4") > 0

    # At this fraction, half of the middles are ties.
    first_sets = {row: place for row, place in show.items() if row[0] <= 20}
    check(first_sets, counts, "pro", "1/64")
    assert check(first_sets, counts, "college", "1") > 0

    # Each of these performers sits out all but the first set and the last.
    LAST = 20_000
    long_show = {(1, f"P{at}"): (100 * at, 0, "") for at in range(100)}
    long_show |= {(number, "DM"): (0, -400, "") for number in range(1, LAST + 1)}
    long_show |= {(LAST, f"P{at}"): (100 * at, at, "") for at in range(100)}
    check(long_show, [9999] * (LAST + 1), "high-school", "0.01")
