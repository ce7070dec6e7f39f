#!/usr/bin/env python3
"""Runs every command on a show for a very large band, and checks the printed sheets with a reader
and a field of its own, which share nothing with the program's."""
import random
import re
from collections import defaultdict
from fractions import Fraction

from program import run
from shows import by_performer, make_show, write_show

HASH_INCHES = {"high-school": 640, "college": 720, "pro": 849}


def distance(words, negative):
    if words == "on":
        return 0
    number, _, way = words.split(" ", 2)
    return Fraction(number) * (-1 if way == negative else 1)


def landmarks_of(level):
    depth, inset = Fraction(1920 * 2, 45), Fraction(HASH_INCHES[level] * 2, 45)
    return {"front sideline": 0, "front hash": inset, "back hash": depth - inset,
            "back sideline": depth}


def spot_of(across, deep, landmarks):
    x = 0
    if across != "on the 50":
        side, words, yards = re.fullmatch("Side ([12]): (.*) the (.*)", across).groups()
        line_x = (50 - (0 if yards == "goal line" else int(yards))) * Fraction(8, 5)
        x = (line_x + distance(words, "inside")) * (-1 if side == "1" else 1)
    words, landmark = deep.split(" the ")
    return x, landmarks[landmark] + distance(words, "in front of")


def read_sheets(text, landmarks):
    """Returns {(set, performer): (x, y, the words without their side)}, in steps."""
    spots = {}
    for line in text.splitlines():
        if line.startswith("Performer "):
            performer = line.split()[1]
        elif line[:1].isdigit():
            number, across, deep = re.split("  +", line)
            spot = spot_of(across, deep, landmarks)
            spots[int(number), performer] = (*spot, (across.split(": ")[-1], deep))
    return spots


def check(show, level, fraction):
    """The file has its rows in the order of `show`."""
    write_show("show.csv", show)
    options = ["show.csv", "--field", level, "--fraction", fraction]
    sheets = run("sheets", *options)
    landmarks = landmarks_of(level)
    spots = read_sheets(sheets.stdout, landmarks)
    assert list(spots) == list(by_performer(show))

    reported = {(int(number), performer)
                for number, crowd in re.findall(r"on one spot in set (\d+): (.*)", sheets.stderr)
                for performer in crowd.split(", ")}
    warned_of = [int(number) for number in re.findall(r"in set (\d+):", sheets.stderr)]
    assert warned_of == sorted(warned_of)

    by_position, by_spot, limit = {}, defaultdict(list), Fraction(fraction)
    for (number, performer), (x, y, _) in show.items():
        spot_x, spot_y, words = spots[number, performer]
        assert abs(spot_x - Fraction(x, 100)) < limit and abs(spot_y - Fraction(y, 100)) < limit
        counts = {name: abs(line - Fraction(y, 100)) for name, line in landmarks.items()}
        assert counts[words[1].split(" the ")[1]] <= min(counts.values()) + 8
        mirror_image = (abs(spot_x), words)
        assert by_position.setdefault((number, abs(x), y), mirror_image) == mirror_image
        assert spot_x * x >= 0
        if show.get((number - 1, performer)) == show[number, performer]:
            assert spots[number - 1, performer] == spots[number, performer]
        by_spot[number, spot_x, spot_y].append((number, performer))

    crowded = {marcher for crowd in by_spot.values() if len(crowd) > 1 for marcher in crowd}
    assert crowded and crowded <= reported

    # The older module sends these performers to the wrong side.
    misled = {performer for (_, performer), (x, _, _) in show.items() if 100 <= x < 400}
    listed = {line.split(" ")[0] for line in run("reprints", *options).stdout.splitlines()}
    assert misled and misled <= listed
    assert f"Directions: {len(show)}." in run("compare", *options).stdout
    assert re.search(f"Wrong directions .* 0 of {len(show)}\n", run("distortion", *options).stdout)


if __name__ == "__main__":
    show = make_show()
    check(show, "high-school", "1/4")
    check(show, "college", "1")
    check(show, "pro", "1/10")

    # The first performers sit out most sets, so the file doesn't first name the sets in their order.
    rng = random.Random(2)
    with_absences = {(number, performer): place for (number, performer), place in show.items()
                     if int(performer[1:]) >= 20 or rng.random() < 0.2}
    check(by_performer(with_absences), "high-school", "1/4")
