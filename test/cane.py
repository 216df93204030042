"""Runs the built program for the scripts beside this file, and reads back what it prints and saves.

The scripts judge it from the outside, by only the holes that went in and what came out. Holes are
counted from 0 here, though the plan numbers them from 1.
"""
import os
import re
import subprocess
from dataclasses import dataclass
from xml.etree import ElementTree


def run(holes, *arguments):
    """Returns the plan for holes whose x and y are given as text. The first argument is where the
    program reads them, which is a file's name or "-"."""
    listed = "".join(f"{x} {y}\n" for x, y in holes)
    if arguments[0] != "-":
        with open(arguments[0], "w") as file:
            file.write(listed)

    command = [os.environ["PROGRAM"], *map(str, arguments)]
    ran = subprocess.run(command, input=listed.encode(), capture_output=True)
    assert ran.returncode == 0 and not ran.stderr, (command, ran.returncode, ran.stderr)
    return ran.stdout.decode()


@dataclass
class Piece:
    number: int
    cut: int
    passes: list


@dataclass
class Layer:
    number: int
    strands: list
    pieces: list


def layers(plan):
    found = []
    for number, text in enumerate(plan.split("\nLayer ")[1:], 1):
        pieces = [
            Piece(int(piece), int(cut), _pairs(r"(\d+) to (\d+)", route))
            for piece, cut, route in re.findall(r"  piece (\d+), (\d+) mm: (.*)", text)
        ]
        found.append(Layer(number, _pairs(r"^ +(\d+) to +(\d+)", text), pieces))

    assert len(found) == 6
    return found


def _pairs(pattern, text):
    return [(int(a) - 1, int(b) - 1) for a, b in re.findall(pattern, text, re.M)]


class Picture:
    def __init__(self, path):
        self.root = ElementTree.parse(path).getroot()

    def line_ends(self, group):
        """The first and last point of each polyline in a group."""
        lines = self.root.find(f".//*[@id='{group}']")
        return [(points[0], points[-1]) for points in (_points(it.get("points")) for it in lines)]

    def paths(self, kind):
        """The points of each path of a class, apart from the last path, which is in the key."""
        return [_points(it.get("d")) for it in self.root.findall(f".//*[@class='{kind}']")[:-1]]


def _points(text):
    """These are in hundredths of a millimetre."""
    return [tuple(map(int, word.split(","))) for word in text.split() if "," in word]
