#!/usr/bin/env python3
"""Revises a full show, and works out the reprints again from the two drills' printed sheets.
Then it does the same for one performer in very many sets."""
import random

from printed import read_sheet, split_sheets, table_cells
from program import run
from shows import PERFORMERS, SETS, by_performer, make_show, write_show


def arrivals_on(sheet, level):
    """Returns {set: (the spot, the set before, the counts)}, in the sheet's order."""
    return {str(number): (line.spot, line.previous_set, line.counts or "-")
            for number, line in read_sheet(sheet, level).items()}


def check(printed, printed_counts, revised, revised_counts, level, fraction):
    """Returns the performers who are listed."""
    write_show("printed.csv", printed, printed_counts)
    write_show("revised.csv", revised, revised_counts)
    options = ["--field", level, "--fraction", fraction]
    whole = run("sheets", "revised.csv", *options)
    printed_sheets = split_sheets(run("sheets", "printed.csv", *options).stdout)
    revised_sheets = split_sheets(whole.stdout)

    rows = []
    for performer, sheet in revised_sheets.items():
        if sheet == printed_sheets.get(performer):
            continue
        old = arrivals_on(printed_sheets[performer], level) if performer in printed_sheets else {}
        new = arrivals_on(sheet, level)
        changed = [name for name in new if old.get(name) != new[name]]
        dropped = [name for name in old if name not in new]
        if changed or dropped:
            rows.append([performer, ", ".join(changed) or "-", ", ".join(dropped) or "-"])

    reprints = run("reprints", "revised.csv", "--since", "printed.csv", *options)
    *table, _, total = reprints.stdout.splitlines()
    assert table_cells(table[1:]) == rows
    assert total == f"Reprints: {len(rows)} of {len(revised_sheets)}."

    listed = [row[0] for row in rows]
    sheets = run("sheets", "revised.csv", "--since", "printed.csv", *options)
    assert sheets.stdout == "\n".join(f"{revised_sheets[performer]}\n" for performer in listed)
    assert sheets.stderr == reprints.stderr == whole.stderr

    itself = run("reprints", "revised.csv", "--since", "revised.csv", *options)
    assert itself.stdout == f"Reprints: 0 of {len(revised_sheets)}.\n"
    return set(listed)


def revise(show, rng):
    """Moves, nudges and drops a few marchers, and replaces the last performer with a new one."""
    revised = {(number, "New" if performer == f"P{PERFORMERS - 1}" else performer): place
               for (number, performer), place in show.items()}
    for marcher in rng.sample(list(revised), 120):
        x, y, rank = revised[marcher]
        revised[marcher] = rng.choice([(x + 300, y, rank), (x, y - 1, rank), (x + 9, y, rank)])

    # A rank's mirror image keeps it even, unless both are broken.
    for number in rng.sample(range(1, SETS + 1), 10):
        first = 20 * rng.randrange(PERFORMERS // 20)
        for performer in f"P{first}", f"P{first + 10}":
            x, y, rank = revised[number, performer]
            revised[number, performer] = (x, y + 300, rank)

    for marcher in rng.sample(list(revised), 40):
        del revised[marcher]
    return revised


if __name__ == "__main__":
    rng = random.Random(4)
    show = make_show()
    counts = [0] + [rng.randint(1, 32) for _ in range(SETS)]
    blank = [""] * len(counts)
    revised = revise(show, rng)
    edited = {performer for (_, performer), _ in set(show.items()) ^ set(revised.items())}

    # Some are listed only because of their neighbors, and some keep their sheets.
    for level, fraction, both in ("high-school", "1/4", counts), ("pro", "1", blank):
        listed = check(show, both, revised, both, level, fraction)
        assert listed - edited and len(listed) < PERFORMERS

    assert len(check(by_performer(show), blank, revised, counts, "college", "1/2")) == PERFORMERS

    # Every other set is dropped, so every one that's left has changed.
    long = {(number, "P0"): (number % 2000, 0, "") for number in range(1, 20_001)}
    halved = {marcher: place for marcher, place in long.items() if marcher[0] % 2 == 0}
    assert check(long, [8] * 20_001, halved, [8] * 20_001, "high-school", "1/4") == {"P0"}
