#!/usr/bin/env python3
"""Checks that large even rectangles get perfect diagonals, though their gaps are rounded."""
import re

import cane


def check_rectangle(*, columns, width, rows, depth, left, back):
    """It has `columns` gaps of `width` mm across and `rows` gaps of `depth` mm down, from its back
    left corner."""
    places = [(column, 0) for column in range(columns)] + [(columns, row) for row in range(rows)]
    places += [(columns - column, rows - row) for column, row in places]
    holes = [(f"{left + x * width:.4f}", f"{back + y * depth:.4f}") for x, y in places]
    plan = cane.run(holes, "-")
    assert not re.search("shares|skips|omitted near", plan)

    # A diagonal keeps to one difference or sum of its column and its row.
    from_back_left, from_back_right = cane.layers(plan)[4:]
    for layer, sign, first in [(from_back_left, -1, 1 - rows), (from_back_right, 1, 1)]:
        ends = [(places[a], places[b]) for a, b in layer.strands]
        lines = [{column + sign * row for column, row in pair} for pair in ends]
        assert lines == [{first + line} for line in range(columns + rows - 2)], layer.number


check_rectangle(columns=104, width=9.525, rows=89, depth=11.1125, left=0, back=0)
check_rectangle(columns=995, width=1.005, rows=829, depth=1.205, left=-33.333, back=100)
check_rectangle(columns=2099, width=9.525, rows=2099, depth=9.525, left=-10_000, back=-10_000)
