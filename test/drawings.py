#!/usr/bin/env python3
"""Runs the built program, and measures whether the marks in its figures can be told apart.

Give it a folder to check the sheets that are already there.
"""
import sys
from pathlib import Path

import ink
import program
from reading import SVG, THREAD, numbers, of_class, read_page

CLEAR_WHITE = 5  # That's half a millimeter, on a puzzle's smallest squares.
UNLIKE = 0.3  # Shapes are alike if they never part by more than this much of their radius.
PLACES = ("heel", "sole of toe", "top of toe", "back of cuff", "front of cuff")


def is_white_over(mark, center, radius):
    return ((mark.name, mark.tag) == ("blank", "circle") and ink.nearest(mark, center) >= radius
            and abs(ink.middle(*mark.lines) - center) < radius)


def check_holes(marks):
    """Nothing shows near a hole but the thread."""
    for hole in (mark for mark in marks if mark.name == "hole"):
        radius = ink.farthest(hole, hole.origin) + CLEAR_WHITE
        showing = []
        for mark in marks:
            if is_white_over(mark, hole.origin, radius):
                showing = []
            elif mark.name not in ("blank", *THREAD) and ink.nearest(mark, hole.origin) < radius:
                showing.append(mark.name)
        assert showing == ["hole"], f"{showing} run together at {hole.origin}"


def check_outlines(marks):
    """No white is painted over a sock's outline, but for the ring where the thread crosses it."""
    outlines = []
    for mark in marks:
        if mark.name == "sock":
            outlines += [(point, mark.half_width) for line in mark.lines for point in line]
        elif mark.is_white and mark.name != "eyelet":
            for line in mark.lines:
                center = ink.middle(line)
                radius = ink.farthest(mark._replace(lines=[line]), center)
                is_apart = all(abs(point - center) >= radius + half for point, half in outlines)
                assert is_apart, f"an outline is broken near {center}"


def check_rings(marks):
    """The answer's key gives a small ring a meaning, so no pattern may have one."""
    for motif in (mark for mark in marks if mark.name == "motif"):
        for line in motif.lines:
            center = ink.middle(line)
            radii = [abs(point - center) for point in line]
            is_ring = min(radii) > 0.8 * max(radii) and ink.nearest(motif, center) > 0
            assert not is_ring, f"the pattern at {motif.origin} has a ring"


def check_lookalikes(symbols, patterns):
    """At whatever size it's drawn, no pattern has the shape of a ring, a hole or the knot."""
    for name in ("eyelet", "hole", "bow"):
        for pattern in patterns:
            assert ink.difference(ink.trace(pattern), symbols[name].lines) > UNLIKE, \
                f"the pattern {pattern} looks like the {name}"


def worn_places(graph):
    """Yields the heels, toes and cuffs that have a hole."""
    holes = {complex(*numbers(hole.get("transform"))) for hole in of_class(graph, "hole")}
    for specimen in of_class(graph, "specimen"):
        [outline] = ink.trace(of_class(specimen, "sock")[0].get("d"))
        last = 2 * ink.middle(outline) - (50 + 50j)
        toe, cuff = round(last.real), round(last.imag)
        for place, center in zip(PLACES, [(50, 50), (toe, 50), (toe, 150), (50, cuff), (150, cuff)]):
            if ink.transformed(complex(*center), specimen[0].get("transform")) in holes:
                yield place


def main():
    folder = Path(sys.argv[1] if len(sys.argv) > 1 else "study")
    if len(sys.argv) == 1:
        for options in (
            "--seed 1 --trials 4",
            "--seed 2 --trials 4 --grade routine --socks 9",
            "--seed 106 --trials 1 --grade awkward --socks 5 --stitched 5",  # It stops in a hole.
        ):
            program.run(folder, options)
    places, patterns, symbols = set(), set(), {}
    for path in sorted(folder.glob("*.svg")):
        print("checking", path.name, flush=True)
        page = read_page(path)
        for graph in of_class(page, "graph"):
            marks = list(ink.marks(graph, page.find(SVG + "style").text))
            check_holes(marks)
            check_outlines(marks)
            check_rings(marks)
            places.update(worn_places(graph))
            patterns.update(motif.get("d") for motif in of_class(graph, "motif"))
            symbols.update((mark.name, mark) for mark in marks)
    check_lookalikes(symbols, patterns)
    if len(sys.argv) == 1:
        assert places == set(PLACES), "some place never had a hole"
        assert len(patterns) == 12, "some pattern was never drawn"


main()
