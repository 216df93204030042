#!/bin/sh
# Runs the built program on a chair and on the widest seat that it accepts, and checks the rules
# from the outside, using only the holes that went in and the files that came out.
set -eu

cat > check.py <<'END'
import math, re, sys
from collections import Counter
from xml.etree import ElementTree

holes = [tuple(map(float, line.split())) for line in open("holes.txt")]
summary, *layers = open("plan.txt", encoding="utf-8").read().split("\nLayer ")
width, depth = map(float, re.search(r"mesh of (\S+) by (\S+) mm", summary).groups())
diagonal = math.degrees(math.atan2(depth, width))
bearings = [90, 0, 90, 0, diagonal, 180 - diagonal]
assert summary.strip().endswith(" 0 omitted") and len(layers) == 6, summary

def drawn(name, group):
    root = ElementTree.parse(f"pictures/{name}.svg").getroot()
    paths = [line.get("points").split() for line in root.find(f".//*[@id='{group}']")]
    return [(path[0], path[-1]) for path in paths]

def position(hole):
    return ",".join(str(round(mm * 100)) for mm in holes[hole])

ends = Counter()
for number, (text, bearing) in enumerate(zip(layers, bearings), 1):
    strands = [(int(a) - 1, int(b) - 1) for a, b in re.findall(r"^ +(\d+) to +(\d+)", text, re.M)]
    assert len(strands) >= int(sys.argv[1]), f"layer {number} is too thin"
    for a, b in strands:
        (ax, ay), (bx, by) = holes[a], holes[b]
        assert abs(math.degrees(math.atan2(by - ay, bx - ax)) - bearing) <= 8, (number, a, b)
        ends.update((a, b))

    # Each facing pair of holes in the sides has one strand in each crosswise layer.
    if bearing == 0:
        rows = sorted({y for _, y in holes})[1:-1]
        assert [(holes[a][1], holes[b][1]) for a, b in strands] == [(y, y) for y in rows], number

    # On a convex rim, two strands cross if their ends take turns around it.
    spans = [sorted(strand) for strand in strands]
    assert not any(a < c < b < d for a, b in spans for c, d in spans), f"layer {number} crosses"
    expected = [(position(a), position(b)) for a, b in strands]
    assert drawn(f"layer-{number}", "strands") == expected
    assert drawn("seat", f"layer-{number}") == expected

assert max(ends.values()) <= 6
END

cat > check_pieces.py <<'END'
import re, sys
from xml.etree import ElementTree

length = int(sys.argv[1])
holes = [",".join(str(round(float(mm) * 100)) for mm in line.split()) for line in open("holes.txt")]
plan, cutting = open("routed.txt", encoding="utf-8").read().split("\nCutting list: ")
assert re.sub(r"  piece .*\n", "", plan) == open("plan.txt", encoding="utf-8").read()

cuts = {}
for layer, text in enumerate(plan.split("\nLayer ")[1:], 1):
    woven, loops, starts = [], [], []
    for number, cut, route in re.findall(r"  piece (\d+), (\d+) mm: (.*)", text):
        passes = [(int(a) - 1, int(b) - 1) for a, b in re.findall(r"(\d+) to (\d+)", route)]
        cuts[number] = int(cut)
        woven += map(set, passes)
        loops += [(down, up) for (_, down), (up, _) in zip(passes, passes[1:])]
        starts.append(holes[passes[0][0]])

    strands = re.findall(r"^ +(\d+) to +(\d+)", text, re.M)
    assert woven == [{int(a) - 1, int(b) - 1} for a, b in strands], layer
    assert all(min((a - b) % len(holes), (b - a) % len(holes)) in (1, 2) for a, b in loops), layer
    root = ElementTree.parse(f"routed/layer-{layer}.svg").getroot()
    paths = lambda kind: [it.get("d").split() for it in root.findall(f".//*[@class='{kind}']")]

    # The last path of each kind is in the key.
    assert [(d[1], d[-1]) for d in paths("loop")[:-1]] == [(holes[a], holes[b]) for a, b in loops]
    assert [d[1] for d in paths("leader")[:-1]] == starts

canes = [(int(left), ids.split(", ")) for left, ids in re.findall(r", (\d+) mm left: (.*)", cutting)]
assert sorted(number for _, numbers in canes for number in numbers) == sorted(cuts)
assert all(left + sum(map(cuts.get, numbers)) == length for left, numbers in canes)
assert cutting.startswith(f"{len(cuts)} pieces, {sum(cuts.values())} mm, from {len(canes)} canes ")
END

cat > check_binding.py <<'END'
import math, re
from collections import Counter

holes = [[round(float(mm) * 100) for mm in line.split()] for line in open("holes.txt")]
length = sum(math.ceil(math.dist(a, b) / 100) for a, b in zip(holes, holes[1:] + holes[:1]))
plan, cutting = open("routed.txt", encoding="utf-8").read().split("\nCutting list: ")
ends = Counter(hole for pair in re.findall(r"^ +(\d+) to +(\d+)", plan, re.M) for hole in pair)
numbers = [str(hole + 1) for hole in range(len(holes))]
stitches = [hole for hole in numbers if ends[hole] + 2 <= 6]
omitted = [hole for hole in numbers if ends[hole] + 2 > 6]

binding = f"Binding: {length} mm, {len(stitches)} stitches\n  stitch at {', '.join(stitches)}\n"
if omitted:
    binding += f"  omitted at {', '.join(omitted)}: no room for two more ends\n"
assert open("bound.txt", encoding="utf-8").read() == f"{plan}\n{binding}\nCutting list: {cutting}"
END

# Takes half the back's width, half the front's, the fewest strands that a layer may have, the gap
# between the holes in the sides, and the canes' length.
check_seat() {
  python3 - "$1" "$2" "$4" > holes.txt <<'END'
import math, sys
back, front = map(int, sys.argv[1:3])
corners = [(-back, -front), (back, -front), (front, front), (-front, front)]
for (ax, ay), (bx, by) in zip(corners, corners[1:] + corners[:1]):
    gaps = round(math.hypot(bx - ax, by - ay) / (12.5 if ay == by else float(sys.argv[3])))
    for gap in range(gaps):
        print(f"{ax + (bx - ax) * gap / gaps:.2f} {ay + (by - ay) * gap / gaps:.2f}")
END
  "$PROGRAM" holes.txt --out pictures > plan.txt
  python3 check.py "$3"
  "$PROGRAM" holes.txt --out routed --length "$5" > routed.txt
  cmp pictures/seat.svg routed/seat.svg
  python3 check_pieces.py "$5"
  "$PROGRAM" holes.txt --out bound --length "$5" --binding 1 > bound.txt
  for picture in routed/*; do cmp "$picture" "bound/${picture#routed/}"; done
  python3 check_binding.py
}

check_seat 125 175 25 12.5 2500
check_seat 125 175 21 15.9 800
check_seat 8000 10000 1500 12.5 30000
check_seat 8000 10000 1200 15.9 100000

# Takes the number of gaps across and their length, the same down, and the back left corner.
check_rectangle() {
  python3 - "$@" <<'END'
import os, re, subprocess, sys
columns, width, rows, depth, left, back = map(float, sys.argv[1:])
columns, rows = int(columns), int(rows)
places = [(i, 0) for i in range(columns)] + [(columns, j) for j in range(rows)]
places += [(columns - i, rows - j) for i, j in places]
holes = "".join(f"{left + i * width:.4f} {back + j * depth:.4f}\n" for i, j in places)
ran = subprocess.run([os.environ["PROGRAM"], "-"], input=holes.encode(), capture_output=True)
plan = ran.stdout.decode()
assert ran.returncode == 0 and not ran.stderr and not re.search("shares|skips|omitted near", plan)

# A diagonal keeps to one sum or difference of its column and its row.
count = columns + rows - 2
for text, sign, first in zip(plan.split("\nLayer ")[5:], (-1, 1), (1 - rows, 1), strict=True):
    strands = re.findall(r"^ +(\d+) to +(\d+)", text, re.M)
    lines = [{i + sign * j for i, j in (places[int(a) - 1], places[int(b) - 1])} for a, b in strands]
    assert lines == [{first + line} for line in range(count)]
END
}

check_rectangle 104 9.525 89 11.1125 0 0
check_rectangle 995 1.005 829 1.205 -33.333 100
check_rectangle 2099 9.525 2099 9.525 -10000 -10000
