"""Checks the strands, pieces, binding and pictures of a tapered seat, for the scripts beside it."""
import math
import re
from collections import Counter
from pathlib import Path

import cane

TOLERANCE = 8
CAPACITY = 6
CROSSWISE_GAP = 12.5


def tapered_holes(back_width, front_width, side_gap):
    """The seat is as deep as its front is wide, and is centered on the origin."""
    back, front = back_width / 2, front_width / 2
    corners = [(-back, -front), (back, -front), (front, front), (-front, front)]
    holes = []
    for (ax, ay), (bx, by) in around(corners):
        gaps = round(math.hypot(bx - ax, by - ay) / (CROSSWISE_GAP if ay == by else side_gap))
        for gap in range(gaps):
            x, y = ax + (bx - ax) * gap / gaps, ay + (by - ay) * gap / gaps
            holes.append((f"{x:.2f}", f"{y:.2f}"))

    return holes


def around(points):
    return zip(points, points[1:] + points[:1])


def count_ends(plan):
    return Counter(hole for layer in cane.layers(plan) for pair in layer.strands for hole in pair)


def check_strands(points, plan, folder, least_strands):
    summary = plan.splitlines()[0]
    assert summary.endswith(" 0 omitted"), summary
    assert max(count_ends(plan).values()) <= CAPACITY

    width, depth = map(float, re.search(r"mesh of (\S+) by (\S+) mm", summary).groups())
    diagonal = math.degrees(math.atan2(depth, width))
    bearings = [90, 0, 90, 0, diagonal, 180 - diagonal]
    seat = cane.Picture(f"{folder}/seat.svg")
    for layer, bearing in zip(cane.layers(plan), bearings):
        lines = [(points[a], points[b]) for a, b in layer.strands]
        assert len(lines) >= least_strands, f"layer {layer.number} is too thin"
        for (ax, ay), (bx, by) in lines:
            lean = math.degrees(math.atan2(by - ay, bx - ax)) - bearing
            assert abs(lean) <= TOLERANCE, (layer.number, ax, ay, bx, by)

        # Each facing pair of holes in the sides has one strand in each crosswise layer.
        if bearing == 0:
            rows = sorted({y for _, y in points})[1:-1]
            assert [(ay, by) for (_, ay), (_, by) in lines] == [(y, y) for y in rows], layer.number

        # On a convex rim, two strands cross if their ends take turns around it.
        spans = [sorted(strand) for strand in layer.strands]
        assert not any(a < c < b < d for a, b in spans for c, d in spans), layer.number

        assert cane.Picture(f"{folder}/layer-{layer.number}.svg").line_ends("strands") == lines
        assert seat.line_ends(f"layer-{layer.number}") == lines


def check_pieces(points, plan, folder):
    for layer in cane.layers(plan):
        routes = [piece.passes for piece in layer.pieces]
        woven = [set(pair) for route in routes for pair in route]
        assert woven == [set(strand) for strand in layer.strands], layer.number

        loops = [(down, up) for route in routes for (_, down), (up, _) in zip(route, route[1:])]
        for down, up in loops:
            assert min((down - up) % len(points), (up - down) % len(points)) in (1, 2), layer.number

        diagram = cane.Picture(f"{folder}/layer-{layer.number}.svg")
        arches = [(path[0], path[-1]) for path in diagram.paths("loop")]
        assert arches == [(points[down], points[up]) for down, up in loops]
        starts = [path[0] for path in diagram.paths("leader")]
        assert starts == [points[route[0][0]] for route in routes]


def check_cutting_list(plan, cutting_list, cane_length):
    cuts = {piece.number: piece.cut for layer in cane.layers(plan) for piece in layer.pieces}
    canes = [
        (int(left), [int(number) for number in numbers.split(", ")])
        for left, numbers in re.findall(r", (\d+) mm left: (.*)", cutting_list)
    ]

    assert sorted(number for _, numbers in canes for number in numbers) == sorted(cuts)
    assert all(left + sum(map(cuts.get, numbers)) == cane_length for left, numbers in canes)
    totals = f"{len(cuts)} pieces, {sum(cuts.values())} mm, from {len(canes)} canes "
    assert cutting_list.startswith(totals)


def binding_by_hand(points, plan):
    """The lines that a stitch at every hole should add to the plan."""
    length = sum(math.ceil(math.dist(a, b) / 100) for a, b in around(points))
    ends = count_ends(plan)
    stitches = [str(hole + 1) for hole in range(len(points)) if ends[hole] + 2 <= CAPACITY]
    omitted = [str(hole + 1) for hole in range(len(points)) if ends[hole] + 2 > CAPACITY]
    text = f"Binding: {length} mm, {len(stitches)} stitches\n  stitch at {', '.join(stitches)}\n"
    if omitted:
        text += f"  omitted at {', '.join(omitted)}: no room for two more ends\n"

    return text


def check_seat(*, back_width, front_width, side_gap, least_strands, cane_length):
    """Lengths are in millimetres. `least_strands` is the fewest that a layer may have."""
    holes = tapered_holes(back_width, front_width, side_gap)
    points = [(round(float(x) * 100), round(float(y) * 100)) for x, y in holes]

    plain = cane.run(holes, "holes.txt", "--out", "plain")
    check_strands(points, plain, "plain", least_strands)

    # --length only adds the pieces and the cutting list.
    routed = cane.run(holes, "holes.txt", "--out", "routed", "--length", cane_length)
    plan, cutting_list = routed.split("\nCutting list: ")
    assert re.sub(r"  piece .*\n", "", plan) == plain
    assert Path("routed/seat.svg").read_bytes() == Path("plain/seat.svg").read_bytes()
    check_pieces(points, plan, "routed")
    check_cutting_list(plan, cutting_list, cane_length)

    # --binding only adds its own lines.
    bound = cane.run(holes, "holes.txt", "--out", "bound", "--length", cane_length, "--binding", 1)
    assert bound == f"{plan}\n{binding_by_hand(points, plan)}\nCutting list: {cutting_list}"
    for picture in Path("routed").iterdir():
        assert Path("bound", picture.name).read_bytes() == picture.read_bytes(), picture.name
