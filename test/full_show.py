#!/usr/bin/env python3
"""Runs the commands on a show for a very large band, and checks where the printed sheets lead."""
import random
import re
from collections import defaultdict
from fractions import Fraction

from printed import landmarks_of, read_sheets
from program import run
from shows import by_performer, make_show, write_show


def check(show, level, fraction):
    """The file has its rows in the order of `show`."""
    write_show("show.csv", show)
    options = ["show.csv", "--field", level, "--fraction", fraction]
    sheets = run("sheets", *options)
    landmarks = landmarks_of(level)
    lines = read_sheets(sheets.stdout, level)
    assert list(lines) == list(by_performer(show))

    reported = {(int(number), performer)
                for number, crowd in re.findall(r"on one spot in set (\d+): (.*)", sheets.stderr)
                for performer in crowd.split(", ")}
    warned_of = [int(number) for number in re.findall(r"in set (\d+):", sheets.stderr)]
    assert warned_of == sorted(warned_of)

    by_position, by_spot, limit = {}, defaultdict(list), Fraction(fraction)
    for (number, performer), (x, y, _) in show.items():
        line = lines[number, performer]
        assert (line.counts, line.halfway) == (None, None)
        spot_x, spot_y = line.spot
        assert abs(spot_x - Fraction(x, 100)) < limit and abs(spot_y - Fraction(y, 100)) < limit
        counts = {name: abs(depth - Fraction(y, 100)) for name, depth in landmarks.items()}
        assert counts[line.landmark] <= min(counts.values()) + 8
        mirror_image = (abs(spot_x), line.words)
        assert by_position.setdefault((number, abs(x), y), mirror_image) == mirror_image
        assert spot_x * x >= 0
        if show.get((number - 1, performer)) == show[number, performer]:
            held = lines[number - 1, performer]
            assert (held.spot, held.words) == (line.spot, line.words)
        by_spot[number, spot_x, spot_y].append((number, performer))

    crowded = {marcher for crowd in by_spot.values() if len(crowd) > 1 for marcher in crowd}
    assert crowded and crowded <= reported

    # The older module sends these performers to the wrong side.
    misled = {performer for (_, performer), (x, _, _) in show.items() if 100 <= x < 400}
    listed = {row.split(" ")[0] for row in run("reprints", *options).stdout.splitlines()}
    assert misled and misled <= listed
    assert f"Directions: {len(show)}." in run("compare", *options).stdout
    assert re.search(f"Wrong directions .* 0 of {len(show)}\n", run("distortion", *options).stdout)


if __name__ == "__main__":
    show = make_show()
    check(show, "high-school", "1/4")
    check(show, "college", "1")
    check(show, "pro", "1/10")

    # The first performers sit out most sets, so the file first names the sets out of their order.
    rng = random.Random(2)
    with_absences = {(number, performer): place for (number, performer), place in show.items()
                     if int(performer[1:]) >= 20 or rng.random() < 0.2}
    check(by_performer(with_absences), "high-school", "1/4")
