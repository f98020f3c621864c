#!/usr/bin/env python3
"""Runs the built program, and checks its sheets from the drawings alone.

It reads each puzzle back from its SVG, solves it with a search that shares nothing with the
program's, and compares that with the thread on the answer sheet. It solves it again by the printed
methods, to check the grade, and compares the margins with the drawings. Give it a folder to check
the sheets that are already there.
"""
import os
import re
import subprocess
import sys
import xml.etree.ElementTree as ElementTree
from collections import namedtuple
from pathlib import Path

import margins
import methods

SVG = "{http://www.w3.org/2000/svg}"
STEPS = [(0, -1), (1, 0), (0, 1), (-1, 0)]
GRADE_TITLES = {1: "ROUTINE", 2: "AWKWARD", 3: "TROUBLING", 4: "GRAVE"}

# `socks` maps each square to its sock's letter, and the needle's square to None.
Puzzle = namedtuple("Puzzle", "socks holes needle knot demands")


def numbers(text):
    return [float(n) if "." in n else int(n) for n in re.findall(r"-?\d+(?:\.\d+)?", text)]


def of_class(parent, name):
    return [element for element in parent.iter() if element.get("class") == name]


def words_of(page):
    return " ".join("".join(text.itertext()) for text in page.findall(SVG + "text"))


def margin_of(page):
    lines = [text for text in page.findall(SVG + "text") if text.find(SVG + "tspan") is not None]
    return " ".join("".join(line.itertext()) for line in lines)


def square_at(x, y):
    return (x // 100, y // 100)


def read_puzzle(graph):
    def squares_of(name):
        return [square_at(*numbers(mark.get("transform"))) for mark in of_class(graph, name)]

    [needle], [knot] = squares_of("needle"), squares_of("knot")
    socks, demands = {needle: None}, {}
    for specimen in of_class(graph, "specimen"):
        [outline], [letter] = of_class(specimen, "sock"), of_class(specimen, "letter")
        a, b, c, d, e, f = numbers(specimen[0].get("transform"))
        cuff = numbers(outline.get("d"))[1]
        toe = numbers(outline.get("d").split("C")[1])[4]
        for v in range(50, cuff, 100):
            for u in range(50, toe if v < 200 else 200, 100):
                square = square_at(a * u + c * v + e, b * u + d * v + f)
                assert square not in socks, "two things overlap"
                socks[square] = letter.text
        for label in [letter] + of_class(specimen, "demand"):
            x, y = int(label.get("x")), int(label.get("y"))
            around = {socks.get(square_at(x + dx, y + dy)) for dx in (-40, 40) for dy in (-40, 40)}
            assert around == {letter.text}, "a label is off its sock"
        for demand in of_class(specimen, "demand"):
            demands[letter.text] = int(demand.text)
    return Puzzle(socks, set(squares_of("hole")), needle, knot, demands)


def read_thread(graph):
    """Returns (square, is_above) for each pass after the needle's, in the order they join up."""
    stretches = {}
    for name in ("above", "beneath"):
        for path in of_class(graph, name):
            values = numbers(path.get("d"))
            points = list(zip(values[::2], values[1::2]))
            centers = [square_at(x, y) for x, y in points if x % 100 == 50 == y % 100]
            stretches[points[0]] = ([(square, name == "above") for square in centers], points[-1])
    [lead] = of_class(graph, "lead")
    thread, point = [], tuple(numbers(lead.get("d"))[-2:])
    while stretches:
        passes, point = stretches.pop(point)
        thread += passes
    return thread


# The rules that `solve` follows. If the sheet's wording changes, see whether it still does.
PROCEDURE = (
    "PROCEDURE Pencil one thread from the needle's square through every square of every sock. "
    "Step up, down, left or right. Keep off the bare paper. End at the knot. "
    "Enter the first sock ABOVE the wool (solid). Each time you pass into a different sock, "
    "switch between above and BENEATH (dashed). "
    "Cross your own thread at every hole: straight through, once above and once beneath, "
    "in either order. No square but a hole is used twice. "
    "A numbered sock demands exactly that many of its squares stitched above. A hole counts once. "
    "There is one solution."
)


def solve(puzzle):
    """Returns every solution, by trying each link both ways and settling what that forces."""
    def neighbors(square):
        around = [(square[0] + dx, square[1] + dy) for dx, dy in STEPS]
        return [other for other in around if other in puzzle.socks]

    links = {s: [frozenset((s, other)) for other in neighbors(s)] for s in puzzle.socks}
    ends = {s: 4 if s in puzzle.holes else 2 for s in puzzle.socks}
    ends[puzzle.needle] = ends[puzzle.knot] = 1

    def settle(used, waiting):
        while waiting:
            square = waiting.pop()
            undecided = [link for link in links[square] if link not in used]
            needed = ends[square] - sum(used.get(link, False) for link in links[square])
            if not 0 <= needed <= len(undecided):
                return False
            if needed in (0, len(undecided)):
                for link in undecided:
                    used[link] = needed > 0
                    waiting.extend(link)
        return True

    def follow(used):
        """Returns the thread so far and its next undecided link, or None if it breaks a rule."""
        thread, before, square, is_above = [], None, puzzle.needle, False
        while square != puzzle.knot:
            if square in puzzle.holes:
                onward = [(2 * square[0] - before[0], 2 * square[1] - before[1])]
            else:
                onward = [n for n in neighbors(square)
                          if n != before and used.get(frozenset((square, n)))]
            if not onward:
                return thread, next(link for link in links[square] if link not in used)
            before, square = square, onward[0]
            is_above ^= puzzle.socks[before] != puzzle.socks[square]
            if (square, is_above) in thread:
                return None
            thread.append((square, is_above))
        return thread, None

    def can_meet_demands(thread):
        for letter, demand in puzzle.demands.items():
            sides = [is_above for square, is_above in thread if puzzle.socks[square] == letter]
            passes = sum(1 + (s in puzzle.holes) for s in puzzle.socks if puzzle.socks[s] == letter)
            if not sum(sides) <= demand <= sum(sides) + passes - len(sides):
                return False
        return True

    def search(used, waiting):
        followed = settle(used, waiting) and follow(used)
        if not followed or not can_meet_demands(followed[0]):
            return []
        thread, link = followed
        if link is None:
            return [thread] if len(thread) == len(puzzle.socks) - 1 + len(puzzle.holes) else []
        return [t for choice in (True, False) for t in search({**used, link: choice}, list(link))]

    return search({}, list(puzzle.socks))


def check_printing(path, page):
    colors = set(re.findall(r"(?<!&)#\w+", path.read_text()))  # &#39; is an apostrophe.
    assert colors == {"#000", "#fff"}, "it isn't black on white"
    frames = [[int(rect.get(key)) for key in ("x", "y", "width", "height")]
              for rect in page.findall(SVG + "rect") if rect.get("class") == "rule"]
    boxes = [(x, y, x + width, y + height, "a figure") for x, y, width, height in frames]
    for rule in page.findall(SVG + "path"):
        if found := re.fullmatch(r"M(\d+) (\d+)H(\d+)", rule.get("d")):
            left, y, right = map(int, found.groups())
            boxes.append((left, y - 2, right, y + 2, "a rule"))
    for text in page.findall(SVG + "text"):
        words, size = "".join(text.itertext()), int(text.get("font-size"))
        width = 0.61 * size * len(words)
        left = int(text.get("x")) - (width if text.get("text-anchor") == "end" else 0)
        y = int(text.get("y"))
        boxes.append((left, y - 0.8 * size, left + width, y + 0.2 * size, words))
    for at, (left, top, right, bottom, name) in enumerate(boxes):
        assert 100 <= left and right <= 2000 and 100 <= top and bottom <= 2690, f"{name} is cut off"
        for other in boxes[:at]:
            is_apart = right <= other[0] or other[2] <= left or bottom <= other[1] or other[3] <= top
            assert is_apart, f"{name} overlaps {other[4]}"


def check_patterns(graph, puzzle):
    worn = {(puzzle.socks[square_at(*numbers(mark.get("transform")))], motif.get("d"))
            for mark in graph.findall(SVG + "g") for motif in of_class(mark, "motif")}
    letters, motifs = zip(*worn)
    assert sorted(letters) == sorted(set(puzzle.socks.values()) - {None}), "a pattern is wrong"
    assert len(set(motifs)) == len(motifs), "two socks share a pattern"


def check_methods(puzzle, thread, sheet, answer):
    steps, hardest, places = methods.work_out(puzzle)
    squares = [puzzle.needle] + [square for square, _ in thread]
    assert steps == set(map(frozenset, zip(squares, squares[1:]))), "the methods disagree"
    for page in (sheet, answer):
        title = GRADE_TITLES[hardest.grade]
        assert f"GRADE {hardest.grade} OF 4: {title}" in words_of(page), "the grade is wrong"

    table = " ".join(rf"{method.name} {method.grade} (\d+) {re.escape(method.wording)}"
                     for method in methods.METHODS)
    found = re.search(rf"USES METHOD {table} CONCLUSION The hardest deduction was (\w+), "
                      r"first made at (?:Specimen (\w)|the needle)\.", words_of(answer))
    assert found, "the sheet's methods aren't the ones in methods.py"
    *uses, name, place = found.groups()
    used = [method for method, count in zip(methods.METHODS, uses) if count != "0"]
    assert used[-1] == hardest, "the table of uses is wrong"
    assert name == hardest.name and place in places, "the conclusion is wrong"


def check_trial(answer_path):
    sheet_path = answer_path.with_name(answer_path.name.replace("-answer", ""))
    sheet, answer = (ElementTree.parse(path).getroot() for path in (sheet_path, answer_path))
    for path, page in ((sheet_path, sheet), (answer_path, answer)):
        check_printing(path, page)
        scale = numbers(of_class(page, "graph")[0].get("transform"))[2]
        assert scale >= 1, "squares are under 10 mm"

    [graph, example, solved_example] = of_class(sheet, "graph")
    [solved] = of_class(answer, "graph")
    for blank, filled in ((graph, solved), (example, solved_example)):
        puzzle = read_puzzle(blank)
        assert read_puzzle(filled) == puzzle, "the answer is to another puzzle"
        assert solve(puzzle) == [read_thread(filled)], "the answer isn't the only solution"
        for name in ("above", "beneath", "lead", "eyelet", "clearing"):
            assert not of_class(blank, name), "the puzzle shows some thread"

    puzzle = read_puzzle(graph)
    letters = set(puzzle.socks.values()) - {None}
    assert {puzzle.socks[hole] for hole in puzzle.holes} == letters, "a sock has no hole"
    assert 2 <= len(puzzle.demands) < len(letters)

    assert PROCEDURE in words_of(sheet), "the sheet's rules aren't the ones that `solve` follows"
    check_patterns(graph, puzzle)

    thread = read_thread(solved)
    check_methods(puzzle, thread, sheet, answer)
    margins.check_cases(margin_of(sheet), puzzle)
    margins.check_findings(margin_of(answer), puzzle, thread)


def main():
    folder = Path(sys.argv[1] if len(sys.argv) > 1 else "study")
    if len(sys.argv) == 1:
        for options in (
            "--seed 1",  # Trial 11 needs FORKS to tie two squares whose sides are both unknown.
            "--seed 2 --trials 2 --grade routine --socks 9",
            "--seed 16 --first 12 --trials 1 --socks 6",  # This is grave by SUMS alone.
            f"--seed {2**64 - 1} --first 999 --trials 1 --socks 8",
        ):
            subprocess.run([os.environ["PROGRAM"], folder, *options.split()], check=True)
        assert len(list(folder.iterdir())) == 2 * 16
    for answer_path in sorted(folder.glob("*-answer.svg")):
        print("checking", answer_path.name, flush=True)
        check_trial(answer_path)


if __name__ == "__main__":
    main()
