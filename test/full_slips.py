#!/usr/bin/env python3
"""Pads every cell of full_show.py's show and puts slips in it, which may only add warnings."""
import os
import subprocess

from full_show import PERFORMERS, SETS, make_show


def run(command, rows):
    with open("show.csv", "w", encoding="utf-8") as file:
        file.writelines(",".join(row) + "\n" for row in rows)
    return subprocess.run([os.environ["PROGRAM"], command, "show.csv"], capture_output=True,
                          encoding="utf-8")


def padded(rows):
    for row in rows:
        yield [f'\u00a0"\u200e{cell} "\u200b' for cell in row]
        yield ["", "\u00a0", ""]


def main():
    rows = [["set", "performer", "x", "y", "rank", "counts"]]
    for (number, performer), (x, y, rank) in make_show().items():
        rows.append([str(number), performer, f"{x / 100:.2f}", f"{y / 100:.2f}", rank, "8"])

    # The last performer's row for set 1 is forgotten, and added at the end.
    slipped = rows[:PERFORMERS] + rows[PERFORMERS + 1:] + [rows[PERFORMERS]]
    slipped = [slipped[0] + ["Note"]] + [row + ["turn"] for row in slipped[1:]]
    warnings = ("coords: show.csv: column 7 is ignored: Note\n"
                "coords: show.csv: sets go as first named, "
                f"though P{PERFORMERS - 1} has {SETS} before 1\n")
    for command in "sheets", "compare", "distortion", "reprints", "strides":
        plain, typed = run(command, rows), run(command, padded(slipped))
        assert plain.stdout and (typed.stdout, typed.returncode) == (plain.stdout, plain.returncode)
        assert typed.stderr == warnings + plain.stderr

    # Every name has a twin, in very many sets.
    numbers = range(1, 10_001)
    twins = [[f"{zero}{number}", f"P{zero}{number}", "0", "0", "r;R", "8"]
             for zero in ("", "0") for number in numbers]
    done = run("strides", rows[:1] + twins)
    assert done.returncode == 0
    assert done.stderr.replace("coords: show.csv: ", "").splitlines() == (
        [f"sets look alike: {number}, 0{number}" for number in numbers]
        + [f"performers look alike: P{number}, P0{number}" for number in numbers]
        + [f"ranks look alike in set {row[0]}: r, R" for row in twins])


if __name__ == "__main__":
    main()
