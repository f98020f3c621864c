#!/usr/bin/env python3
"""Runs the built program, and checks its sheets from the drawings alone.

It reads each puzzle back from its SVG, solves it with a search that shares nothing with the
program's, and compares that with the thread on the answer sheet. It solves it again by the printed
methods, to check the grade, and compares the margins with the drawings. Give it a folder to check
the sheets that are already there.
"""
import re
import sys
from pathlib import Path

import margins
import methods
import program
from printing import check_printing
from reading import (SVG, THREAD, margin_of, numbers, of_class, read_page, read_puzzle, read_thread,
                     square_at, words_of)

STEPS = [(0, -1), (1, 0), (0, 1), (-1, 0)]
GRADE_TITLES = {1: "ROUTINE", 2: "AWKWARD", 3: "TROUBLING", 4: "GRAVE"}

# The rules that `solve` follows. If the sheet's wording changes, see whether it still does.
PROCEDURE = (
    "PROCEDURE Pencil one thread from the needle's square through every square of every sock. "
    "Step up, down, left or right. Keep off the bare paper. End at the knot. "
    "Enter the first sock ABOVE the wool (solid). Each time you pass into a different sock, "
    "switch between above and BENEATH (dashed). "
    "Cross your own thread at every hole: straight through, once above and once beneath, "
    "in either order. No square but a hole is used twice. "
    "A numbered sock demands exactly that many of its squares stitched above. A hole counts once. "
    "There is one solution."
)


def solve(puzzle):
    """Returns every solution, by trying each link both ways and settling what that forces."""
    def neighbors(square):
        around = [(square[0] + dx, square[1] + dy) for dx, dy in STEPS]
        return [other for other in around if other in puzzle.socks]

    links = {s: [frozenset((s, other)) for other in neighbors(s)] for s in puzzle.socks}
    ends = {s: 4 if s in puzzle.holes else 2 for s in puzzle.socks}
    ends[puzzle.needle] = ends[puzzle.knot] = 1

    def settle(used, waiting):
        while waiting:
            square = waiting.pop()
            undecided = [link for link in links[square] if link not in used]
            needed = ends[square] - sum(used.get(link, False) for link in links[square])
            if not 0 <= needed <= len(undecided):
                return False
            if needed in (0, len(undecided)):
                for link in undecided:
                    used[link] = needed > 0
                    waiting.extend(link)
        return True

    def follow(used):
        """Returns the thread so far and its next undecided link, or None if it breaks a rule."""
        thread, before, square, is_above = [], None, puzzle.needle, False
        while square != puzzle.knot:
            if square in puzzle.holes:
                onward = [(2 * square[0] - before[0], 2 * square[1] - before[1])]
            else:
                onward = [n for n in neighbors(square)
                          if n != before and used.get(frozenset((square, n)))]
            if not onward:
                return thread, next(link for link in links[square] if link not in used)
            before, square = square, onward[0]
            is_above ^= puzzle.socks[before] != puzzle.socks[square]
            if (square, is_above) in thread:
                return None
            thread.append((square, is_above))
        return thread, None

    def can_meet_demands(thread):
        for letter, demand in puzzle.demands.items():
            sides = [is_above for square, is_above in thread if puzzle.socks[square] == letter]
            passes = sum(1 + (s in puzzle.holes) for s in puzzle.socks if puzzle.socks[s] == letter)
            if not sum(sides) <= demand <= sum(sides) + passes - len(sides):
                return False
        return True

    def search(used, waiting):
        followed = settle(used, waiting) and follow(used)
        if not followed or not can_meet_demands(followed[0]):
            return []
        thread, link = followed
        if link is None:
            return [thread] if len(thread) == len(puzzle.socks) - 1 + len(puzzle.holes) else []
        return [t for choice in (True, False) for t in search({**used, link: choice}, list(link))]

    return search({}, list(puzzle.socks))


def check_patterns(graph, puzzle):
    worn = {(puzzle.socks[square_at(*numbers(mark.get("transform")))], motif.get("d"))
            for mark in graph.findall(SVG + "g") for motif in of_class(mark, "motif")}
    letters, motifs = zip(*worn)
    assert sorted(letters) == sorted(set(puzzle.socks.values()) - {None}), "a pattern is wrong"
    assert len(set(motifs)) == len(motifs), "two socks share a pattern"


def check_methods(puzzle, thread, sheet, answer):
    steps, hardest, places = methods.work_out(puzzle)
    squares = [puzzle.needle] + [square for square, _ in thread]
    assert steps == set(map(frozenset, zip(squares, squares[1:]))), "the methods disagree"
    for page in (sheet, answer):
        title = GRADE_TITLES[hardest.grade]
        assert f"GRADE {hardest.grade} OF 4: {title}" in words_of(page), "the grade is wrong"

    table = " ".join(rf"{method.name} {method.grade} (\d+) {re.escape(method.wording)}"
                     for method in methods.METHODS)
    found = re.search(rf"USES METHOD {table} CONCLUSION The hardest deduction was (\w+), "
                      r"first made at (?:Specimen (\w)|the needle)\.", words_of(answer))
    assert found, "the sheet's methods aren't the ones in methods.py"
    *uses, name, place = found.groups()
    used = [method for method, count in zip(methods.METHODS, uses) if count != "0"]
    assert used[-1] == hardest, "the table of uses is wrong"
    assert name == hardest.name and place in places, "the conclusion is wrong"


def check_trial(answer_path):
    sheet_path = program.puzzle_path(answer_path)
    sheet, answer = read_page(sheet_path), read_page(answer_path)
    for path, page in ((sheet_path, sheet), (answer_path, answer)):
        check_printing(path, page)
        scale = numbers(of_class(page, "graph")[0].get("transform"))[2]
        assert scale >= 1, "squares are under 10 mm"

    [graph, example, solved_example] = of_class(sheet, "graph")
    [solved] = of_class(answer, "graph")
    for blank, filled in ((graph, solved), (example, solved_example)):
        puzzle = read_puzzle(blank)
        assert read_puzzle(filled) == puzzle, "the answer is to another puzzle"
        assert solve(puzzle) == [read_thread(filled)], "the answer isn't the only solution"
        for name in THREAD:
            assert not of_class(blank, name), "the puzzle shows some thread"

    puzzle = read_puzzle(graph)
    letters = set(puzzle.socks.values()) - {None}
    assert {puzzle.socks[hole] for hole in puzzle.holes} == letters, "a sock has no hole"
    assert 2 <= len(puzzle.demands) < len(letters)

    assert PROCEDURE in words_of(sheet), "the sheet's rules aren't the ones that `solve` follows"
    check_patterns(graph, puzzle)

    thread = read_thread(solved)
    check_methods(puzzle, thread, sheet, answer)
    margins.check_cases(margin_of(sheet), puzzle)
    margins.check_findings(margin_of(answer), puzzle, thread)


def main():
    folder = Path(sys.argv[1] if len(sys.argv) > 1 else "study")
    if len(sys.argv) == 1:
        for options in (
            "--seed 1",  # Trial 11 needs FORKS to tie two squares whose sides are both unknown.
            "--seed 2 --trials 2 --grade routine --socks 9",
            "--seed 16 --first 12 --trials 1 --socks 6",  # This is grave by SUMS alone.
            f"--seed {2**64 - 1} --first 999 --trials 1 --socks 8",
        ):
            program.run(folder, options)
        assert len(list(folder.iterdir())) == 2 * 16
    for answer_path in sorted(folder.glob("*-answer.svg")):
        print("checking", answer_path.name, flush=True)
        check_trial(answer_path)


main()
