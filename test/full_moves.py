#!/usr/bin/env python3
"""Gives a full show counts, and works out every move again from the printed directions, in
exact fractions. Then it does the same for a move across very many sets."""
import random
import re
from collections import defaultdict
from fractions import Fraction
from itertools import accumulate, permutations
from math import floor, isqrt

from full_show import landmarks_of, read_sheets, spot_of
from program import run
from shows import make_show, write_show

HALF = Fraction(1, 2)


def step_size(start, end, counts):
    if start == end:
        return "Hold"
    length_squared = (end[0] - start[0]) ** 2 + (end[1] - start[1]) ** 2
    twentieths = isqrt((20 * 8 * counts) ** 2 // length_squared)
    whole, tenth = divmod((twentieths + 1) // 2, 10)
    return f"{whole}.{tenth} to 5".replace(".0", "")


def middle_of(start, end, landmarks, fraction):
    """Returns the nearest mark to the middle, and the landmark that it counts from."""
    x, y = Fraction(start[0] + end[0], 2), Fraction(start[1] + end[1], 2)
    name, line = min(landmarks.items(), key=lambda landmark: abs(landmark[1] - y))
    outward = floor(abs(x) / fraction + HALF) * fraction
    back = floor((y - line) / fraction + HALF) * fraction
    return (outward if x > 0 else -outward, line + back), name


def crowded_pairs(places, fraction):
    """Returns each pair on one spot, both ways round. Marks only differ from front to back."""
    files = defaultdict(list)
    for (number, performer), (x, y) in places.items():
        files[number, x].append((performer, y))
    return {(number, a, b) for (number, _), file in files.items()
            for (a, a_y), (b, b_y) in permutations(file, 2) if abs(a_y - b_y) < fraction}


def check(show, counts, level, fraction):
    """Returns how many pairs meet halfway."""
    write_show("plain.csv", show, [""] * len(counts))
    write_show("counted.csv", show, counts)
    options, landmarks = ["--field", level, "--fraction", fraction], landmarks_of(level)
    plain = run("sheets", "plain.csv", *options)
    sheets = run("sheets", "counted.csv", "--halfway", *options)
    spots, totals = read_sheets(plain.stdout, landmarks), list(accumulate(counts))

    seen, strides, halfway, half = [], [], {}, None
    for line in sheets.stdout.splitlines():
        cells = re.split("  +", line)
        if line.startswith("Performer "):
            performer, earlier = line.split()[1], None
        elif cells[0] == "half":
            assert half is None
            half = cells
        elif cells[0].isdigit():
            number, (_, taken, across, deep, size) = int(cells[0]), cells
            seen.append((number, performer))
            *end, words = spots[number, performer]
            assert (across.split(": ")[-1], deep) == words
            assert list(spot_of(across, deep, landmarks)) == end
            if earlier is None:
                assert (taken, size, half) == ("-", "-", None)
            else:
                *start, _ = spots[earlier, performer]
                assert int(taken) == totals[number] - totals[earlier]
                assert size == step_size(start, end, int(taken))
                assert (half is not None) == (start != end and number == earlier + 1)
                if start != end:
                    strides.append([cells[0], performer, taken, size])
                if half:
                    middle, landmark = middle_of(start, end, landmarks, Fraction(fraction))
                    assert spot_of(half[2], half[3], landmarks) == middle
                    assert half[3].endswith(landmark)
                    assert (half[1], half[4]) == (f"at {int(taken) / 2:g}", "-")
                if number == earlier + 1:
                    halfway[number, performer] = middle if half else end
            earlier, half = number, None
    assert seen == list(spots)

    # A warning names one marcher and everyone who's on one spot with them, so it can have more.
    pairs = crowded_pairs(halfway, Fraction(fraction))
    warned = [(int(number), crowd.split(", "))
              for number, crowd in re.findall(r"halfway to set (\d+): (.*)", sheets.stderr)]
    assert pairs <= {(number, a, b) for number, crowd in warned for a, b in permutations(crowd, 2)}
    for number, crowd in warned:
        assert any(all(a == b or (number, a, b) in pairs for b in crowd) for a in crowd)
    assert re.sub(".*halfway.*\n", "", sheets.stderr) == plain.stderr

    listed = run("strides", "counted.csv", *options)
    too_long = [row for row in strides if Fraction(row[3].split()[0]) < 5]
    too_long.sort(key=lambda row: int(row[0]))
    lines = listed.stdout.splitlines()
    assert [re.split("  +", line) for line in lines[1:-2]] == too_long
    assert lines[-1] == f"Too long: {len(too_long)} of {len(strides)} moves."
    assert listed.stderr == plain.stderr
    return len(pairs) // 2


if __name__ == "__main__":
    rng = random.Random(3)
    counts = [rng.randint(1, 96) for _ in range(101)]
    show = {row: place for row, place in make_show().items() if rng.random() < 0.97}
    assert check(show, counts, "high-school", "1/4") > 0

    # At this fraction, half of the middles are ties.
    first_sets = {row: place for row, place in show.items() if row[0] <= 20}
    check(first_sets, counts, "pro", "1/64")
    assert check(first_sets, counts, "college", "1") > 0

    # Each of these performers sits out all but the first set and the last.
    LAST = 20_000
    long_show = {(1, f"P{at}"): (100 * at, 0, "") for at in range(100)}
    long_show |= {(number, "DM"): (0, -400, "") for number in range(1, LAST + 1)}
    long_show |= {(LAST, f"P{at}"): (100 * at, at, "") for at in range(100)}
    check(long_show, [9999] * (LAST + 1), "high-school", "0.01")
