#!/usr/bin/env python3
"""Runs the built program with --hints, and solves each puzzle by EXITS and the printed hints alone.

Each hint has to follow by the method that it names, for the reason that it gives, and each page's
picture has to show just what's known by then. Give it a folder to check the pages that are there.
"""
import re
import sys
from collections import Counter
from pathlib import Path

import methods
import program
import reasons
from printing import check_printing
from reading import SVG, numbers, of_class, read_page, read_puzzle, read_thread, square_at

METHODS = {method.name: method for method in methods.METHODS}

# Each run's options, and what it prints.
RUNS = {
    "--seed 1 --first 4": "study-1-trial-004: awkward, 6 socks, 21 hints on 2 pages",
    "--seed 1 --first 6": "study-1-trial-006: awkward, 6 socks, 13 hints on 2 pages",
    "--seed 1 --first 12": "study-1-trial-012: grave, 9 socks, 29 hints on 3 pages",
    "--seed 120 --first 9 --grade grave --socks 9":
        "study-120-trial-009: grave, 9 socks, 51 hints on 5 pages",
}

# Trials of seed 201 that have the rarer wordings and marks, and something that each one prints.
RARE = {
    10: "class='same'",
    12: "turned over, which is too many",
    32: "scale(0.8) translate",  # The knot shares its square with a side's mark.
    38: "class='opposite'",
    48: "The needle, at",
    61: "no other squares",
}


def lines_of(page):
    return [(int(text.get("x")), int(text.get("y")), text.text) for text in page.findall(SVG + "text")]


def read_hints(page):
    """Returns each hint's left and right parts, and all the other words that are left of the fold."""
    paths = page.findall(SVG + "path")
    [(fold, top, bottom)] = [numbers(path.get("d")) for path in paths if "V" in path.get("d")]
    rules = [numbers(path.get("d")) for path in paths if path.get("class") == "coarse"]
    for text in page.findall(SVG + "text"):
        x, width = int(text.get("x")), 0.61 * int(text.get("font-size")) * len(text.text)
        assert not (top < int(text.get("y")) < bottom and x <= fold <= x + width), "type is folded"

    def words(left, right, upper, lower):
        return " ".join(line for x, y, line in lines_of(page) if left <= x < right and upper < y < lower)

    nudges, tops = rules[0][0], [y for _, y, _ in rules]
    hints = [(words(nudges, fold, upper, lower), words(fold, 2100, upper, lower))
             for upper, lower in zip(tops, tops[1:] + [bottom])]
    return hints, words(0, nudges, top, bottom)


def check_frame(page, graph, puzzle):
    """The rows and columns are numbered in line with the squares, and no type is too small."""
    x, y, scale = numbers(graph.get("transform"))
    columns, rows = (sorted(set(along)) for along in zip(*puzzle.socks))
    labels = {line: (left, baseline) for left, baseline, line in lines_of(page)}
    for number, column in enumerate(columns, 1):
        assert (labels[f"c{number}"][0] - x) / scale // 100 == column
    for number, row in enumerate(rows, 1):
        assert (labels[f"r{number}"][1] - y) / scale // 100 == row

    left, right = (x + 100 * scale * column for column in (columns[0], columns[-1] + 1))
    top, bottom = (y + 100 * scale * row for row in (rows[0], rows[-1] + 1))
    assert not any(left <= a <= right and top <= b <= bottom + 30 for a, b in labels.values())
    sizes = [int(text.get("font-size")) for text in page.findall(SVG + "text")]
    in_figure = re.findall(r"font-size: (\d+)px", page.find(SVG + "style").text)
    assert min(sizes + [scale * int(size) for size in in_figure]) == sizes[-1], "type is too small"


def check_picture(graph, paper, crossed, forks):
    """`crossed` and `forks` are the earlier hints' steps, and the squares where they forked."""
    scene = reasons.Scene(paper)

    def center(one):
        return one[0][0] * 100 + 50, one[0][1] * 100 + 50

    def edge(step):
        return tuple(sum(along) // 2 for along in zip(*map(center, step)))

    def places(name):
        return [tuple(numbers(mark.get("transform"))) for mark in of_class(graph, name)]

    drawn = paper.drawn(paper.steps)
    for name, side in (("above", "above"), ("beneath", "beneath"), ("unknown", None)):
        shown = []
        for line in of_class(graph, name)[0].get("d").split("M")[1:]:
            first, middle, *rest = (tuple(numbers(point)) for point in line.split("L"))
            shown += [(middle, end) for end in (first, *rest)]
        assert sorted(shown) == sorted((center(one), edge(step)) for step in drawn for one in step
                                       if one != paper.needle and scene.side(one) == side), name

    lead = numbers(of_class(graph, "lead")[0].get("d"))[-2:]
    assert lead == [n for step in paper.drawn(paper.exits[paper.needle]) for n in edge(step)]
    rings = [(int(ring.get("cx")), int(ring.get("cy"))) for ring in of_class(graph, "eyelet")]
    assert sorted(rings) == sorted(edge(step) for step in drawn if paper.switches(step))
    assert sorted(places("cross")) == sorted(map(edge, crossed))

    bare = [one for one, steps in paper.exits.items() if one != paper.needle and not paper.drawn(steps)]
    for side in ("above", "beneath"):
        assert sorted(square_at(*place) for place in places(f"known-{side}")) \
            == sorted(one[0] for one in bare if scene.side(one) == side)

    # A fork that has settled no side shows as a mark, or as thread, on an exit that it tied.
    def tied(steps):
        return [(a, b) for a, b in steps if scene.sides[a][0] == scene.sides[b][0] != paper.needle
                and (scene.sides[a] != scene.sides[b]) == paper.switches((a, b))]

    marks = {(place, name == "opposite") for name in ("same", "opposite") for place in places(name)}
    allowed = set()
    for fork in (one for one in forks if one != paper.needle and scene.side(one) is None):
        own = {(edge(step), paper.switches(step)) for step in tied(paper.undecided(paper.exits[fork]))}
        assert own & marks or tied(paper.drawn(paper.exits[fork])), "a fork isn't shown"
        allowed |= own
    assert marks <= allowed


def use_exits(paper):
    while found := list(METHODS["EXITS"].find(paper)):
        paper.is_thread.update(found)


def follow(paper, name, words):
    conclusion = reasons.READERS[name](reasons.Scene(paper), words)
    allowed = list(METHODS[name].find(paper))
    assert conclusion in allowed, f"{name} doesn't give this: {words}"
    if len(conclusion) == 2:
        paper.is_thread.update([conclusion])
    else:
        paper.ties.append(conclusion)
    use_exits(paper)
    return conclusion


def check_trial(answer_path):
    """Returns how often the hints name each deduction."""
    answer = read_page(answer_path)
    [solved] = of_class(answer, "graph")
    puzzle = read_puzzle(solved)
    stem = answer_path.name.removesuffix("-answer.svg")
    count = len(list(answer_path.parent.glob(f"{stem}-hints-*.svg")))
    paper, crossed, forks, uses = methods.Paper(puzzle), [], [], Counter()
    use_exits(paper)
    for number in range(1, count + 1):
        path = answer_path.with_name(f"{stem}-hints-{number}.svg")
        page = read_page(path)
        check_printing(path, page)
        [_, trial, _, grade, *_, footer] = (line for _, _, line in lines_of(answer))
        [_, *heading, _] = (line for _, _, line in lines_of(page)[:5])
        assert heading == [trial, f"HINTS, PAGE {number} OF {count}", grade]
        assert lines_of(page)[-1][2] == f"{footer} --hints"

        [graph] = of_class(page, "graph")
        assert read_puzzle(graph) == puzzle, "the hints are for another puzzle"
        check_frame(page, graph, puzzle)
        check_picture(graph, paper, crossed, forks)

        hints, legend = read_hints(page)
        assert len(hints) == 12 or (number == count and 0 < len(hints) < 12)
        for nudge, words in hints:
            name, square = reasons.read(rf"{sum(uses.values()) + 1}\. (\w+) ({reasons.SQUARE})", nudge)
            assert square in re.findall(reasons.SQUARE, words), "the nudge points elsewhere"
            for explained in ("EXITS", name):
                assert f"{explained} {METHODS[explained].wording}" in legend
            subject, *_ = follow(paper, name, words)
            uses[name] += 1
            if name in ("LOOPS", "SIDES", "RIVALS"):
                crossed.append(subject)
            elif name == "FORKS":
                forks.append(subject)

    squares = [puzzle.needle] + [square for square, _ in read_thread(solved)]
    assert not paper.undecided(paper.steps), "the hints don't finish the puzzle"
    assert {frozenset((a[0], b[0])) for a, b in paper.drawn(paper.steps)} \
        == set(map(frozenset, zip(squares, squares[1:])))
    cells = [line for _, _, line in lines_of(answer)]
    assert all(cells[cells.index(name) + 2] == str(uses[name]) for name in reasons.READERS)
    return uses


def main():
    folder = Path(sys.argv[1] if len(sys.argv) > 1 else "study")
    if len(sys.argv) == 1:
        for options, line in RUNS.items():
            assert program.run(folder, f"--hints --trials 1 {options}") == line + "\n"
        for number, sign in RARE.items():
            program.run(folder, f"--hints --seed 201 --first {number} --trials 1 --socks 5")
            pages = folder.glob(f"study-201-trial-{number:03}-*-hints-*.svg")
            unwrapped = (re.sub(r"</text>\s*<text[^>]*>", " ", page.read_text()) for page in pages)
            assert any(sign in svg for svg in unwrapped), f"no page has {sign}"
    uses = Counter()
    for answer_path in sorted(folder.glob("*-answer.svg")):
        print("checking", answer_path.name, flush=True)
        uses += check_trial(answer_path)
    if len(sys.argv) == 1:
        assert set(uses) == set(reasons.READERS), "some deduction never had a hint"


main()
