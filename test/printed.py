"""Reads printed sheets back onto a field of its own. It shares nothing with the program."""
import re
from fractions import Fraction
from functools import cache
from typing import NamedTuple, Optional

HASH_INCHES = {"high-school": 640, "college": 720, "pro": 849}
PLAIN_HEADINGS = ["Set", "Side to side", "Front to back"]
COUNTED_HEADINGS = ["Set", "Counts", "Side to side", "Front to back", "Step size"]


class Line(NamedTuple):
    """A line of a sheet. `counts` and `step_size` are None if the sheet has no such columns."""
    spot: tuple  # Where its words lead, as x and y in steps.
    words: tuple  # Its two directions, without the side.
    landmark: str  # The hash or sideline that it counts from.
    counts: Optional[str]
    step_size: Optional[str]
    previous_set: Optional[int]
    halfway: Optional["Line"]  # The halfway line that's just above it.


@cache
def landmarks_of(level):
    depth, inset = Fraction(1920 * 2, 45), Fraction(HASH_INCHES[level] * 2, 45)
    return {"front sideline": 0, "front hash": inset, "back hash": depth - inset,
            "back sideline": depth}


def distance(words, negative):
    if words == "on":
        return 0
    number, _, way = words.split(" ", 2)
    return Fraction(number) * (-1 if way == negative else 1)


@cache
def x_of(across):
    if across == "on the 50":
        return 0
    side, words, yards = re.fullmatch("Side ([12]): (.*) the (.*)", across).groups()
    line_x = (50 - (0 if yards == "goal line" else int(yards))) * Fraction(8, 5)
    return (line_x + distance(words, "inside")) * (-1 if side == "1" else 1)


@cache
def y_of(deep, level):
    words, landmark = deep.split(" the ")
    return landmarks_of(level)[landmark] + distance(words, "in front of")


def table_cells(lines):
    return [re.split("  +", line) for line in lines]


def split_sheets(output):
    """Returns {performer: their sheet's text}, in the printed order."""
    texts = output.rstrip("\n").split("\n\n")
    sheets = {re.match("Performer (.*)\n", text)[1]: text for text in texts}
    assert len(sheets) == len(texts)
    return sheets


def read_sheet(text, level):
    """Returns {set: its Line}, in the printed order."""
    headings, *rows = table_cells(text.splitlines()[1:])
    assert headings in (PLAIN_HEADINGS, COUNTED_HEADINGS)
    lines, previous_set, halfway = {}, None, None
    for row in rows:
        assert len(row) == len(headings)
        cells = dict(zip(headings, row))
        across, deep = cells["Side to side"], cells["Front to back"]
        line = Line(spot=(x_of(across), y_of(deep, level)), words=(across.split(": ")[-1], deep),
                    landmark=deep.split(" the ")[1], counts=cells.get("Counts"),
                    step_size=cells.get("Step size"), previous_set=previous_set, halfway=halfway)
        if cells["Set"] == "half":
            assert halfway is None
            halfway = line
        else:
            number = int(cells["Set"])
            assert number not in lines
            lines[number] = line
            previous_set, halfway = number, None
    assert halfway is None
    return lines


def read_sheets(output, level):
    """Returns {(set, performer): its Line}, in the printed order."""
    return {(number, performer): line for performer, text in split_sheets(output).items()
            for number, line in read_sheet(text, level).items()}
