#!/usr/bin/env python3
"""Runs the built program, and measures whether the marks in its figures can be told apart.

Give it a folder to check the sheets that are already there.
"""
import os
import subprocess
import sys
import xml.etree.ElementTree as ElementTree
from pathlib import Path

import ink
from sheets import SVG, of_class

CLEAR_WHITE = 5  # That's half a millimeter, on a puzzle's smallest squares.
THREAD = ("above", "beneath", "lead", "eyelet", "clearing")


def is_white_over(mark, center, radius):
    return ((mark.name, mark.tag) == ("blank", "circle") and ink.nearest(mark, center) >= radius
            and abs(ink.middle(*mark.lines) - center) < radius)


def check_holes(marks):
    """Nothing shows near a hole but the thread."""
    for hole in (mark for mark in marks if mark.name == "hole"):
        radius = ink.farthest(hole, hole.origin) + CLEAR_WHITE
        showing = []
        for mark in marks:
            if is_white_over(mark, hole.origin, radius):
                showing = []
            elif mark.name not in ("blank", *THREAD) and ink.nearest(mark, hole.origin) < radius:
                showing.append(mark.name)
        assert showing == ["hole"], f"{showing} run together at {hole.origin}"


def main():
    folder = Path(sys.argv[1] if len(sys.argv) > 1 else "study")
    if len(sys.argv) == 1:
        for options in ("--seed 1 --trials 1",):
            subprocess.run([os.environ["PROGRAM"], folder, *options.split()], check=True)
    for path in sorted(folder.glob("*.svg")):
        print("checking", path.name, flush=True)
        page = ElementTree.parse(path).getroot()
        for graph in of_class(page, "graph"):
            marks = list(ink.marks(graph, page.find(SVG + "style").text))
            check_holes(marks)


main()
