"""Makes the large shows that the scripts use, and writes them as drills.

A show is {(set, performer): (x, y, rank)}, with x and y in hundredths of a step. Its counts are a
list, by the sets' numbers."""
import random

PERFORMERS, SETS = 500, 100


def make_show():
    rng, show = random.Random(1), {}
    for number in range(1, SETS + 1):
        for first in range(0, PERFORMERS, 20):  # A rank of ten, and its mirror image.
            holds = number > 1 and rng.random() < 0.2
            x, y = rng.randint(-500, 9000), rng.randint(-500, 9000)
            dx, dy = rng.choice([0, 200, rng.randint(-300, 300)]), rng.randint(-300, 300)
            for at in range(20):
                side, place = (1, at) if at < 10 else (-1, at - 10)
                moved = (side * (x + place * dx), y + place * dy, f"r{first + at - place}")
                performer = f"P{first + at}"
                show[number, performer] = show[number - 1, performer] if holds else moved
    return show


def by_performer(show):
    return dict(sorted(show.items(), key=lambda row: (int(row[0][1][1:]), row[0][0])))


def rows_of(show, counts=None):
    """Returns the cells of the header, and of each row in the order of `show`. Only a show with
    counts has their column."""
    rows = [["set", "performer", "x", "y", "rank"] + (["counts"] if counts else [])]
    for (number, performer), (x, y, rank) in show.items():
        rows.append([str(number), performer, f"{x / 100:.2f}", f"{y / 100:.2f}", rank]
                    + ([str(counts[number])] if counts else []))
    return rows


def write_rows(name, rows):
    with open(name, "w", encoding="utf-8") as file:
        file.writelines(",".join(row) + "\n" for row in rows)


def write_show(name, show, counts=None):
    write_rows(name, rows_of(show, counts))
