#!/usr/bin/env python3
"""Pads every cell of a full show and puts slips in it, which may only add warnings."""
from program import run
from shows import PERFORMERS, SETS, make_show, rows_of, write_rows


def padded(rows):
    for row in rows:
        yield [f'\u00a0"\u200e{cell} "\u200b' for cell in row]
        yield ["", "\u00a0", ""]


def warnings_of(name, slips):
    return "".join(f"coords: {name}: {slip}\n" for slip in slips)


def main():
    rows = rows_of(make_show(), [8] * (SETS + 1))
    write_rows("plain.csv", rows)

    # The last performer's row for set 1 is forgotten, and added at the end.
    slipped = rows[:PERFORMERS] + rows[PERFORMERS + 1:] + [rows[PERFORMERS]]
    slipped = [slipped[0] + ["Note"]] + [row + ["turn"] for row in slipped[1:]]
    write_rows("typed.csv", padded(slipped))
    warnings = warnings_of("typed.csv", [
        "column 7 is ignored: Note",
        f"sets go as first named, though P{PERFORMERS - 1} has {SETS} before 1"])
    for command in "sheets", "compare", "distortion", "reprints", "strides":
        plain, typed = run(command, "plain.csv"), run(command, "typed.csv", slips=warnings)
        assert plain.stdout and (typed.stdout, typed.returncode) == (plain.stdout, plain.returncode)
        assert typed.stderr == warnings + plain.stderr

    # Every name has a twin, in very many sets.
    numbers = range(1, 10_001)
    twins = [[f"{zero}{number}", f"P{zero}{number}", "0", "0", "r;R", "8"]
             for zero in ("", "0") for number in numbers]
    write_rows("twins.csv", rows[:1] + twins)
    warnings = warnings_of("twins.csv", (
        [f"sets look alike: {number}, 0{number}" for number in numbers]
        + [f"performers look alike: P{number}, P0{number}" for number in numbers]
        + [f"ranks look alike in set {row[0]}: r, R" for row in twins]))
    done = run("strides", "twins.csv", slips=warnings)
    assert (done.returncode, done.stderr) == (0, warnings)


if __name__ == "__main__":
    main()
