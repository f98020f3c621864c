#!/usr/bin/env python3
"""Runs the built program with --stitched, and compares each sheet with the plain one and its answer.

It solves each puzzle from the drawn steps by the printed methods, to check that they keep its grade.
"""
import os
import re
from pathlib import Path

import methods
import program
from printing import check_printing
from reading import THREAD, numbers, of_class, read_page, read_puzzle, read_thread, words_of

# Each run's options, the values of N to try, and the most steps that keep each trial's grade.
RUNS = [
    ("--seed 1 --trials 3", [1, 4], [8, 8, 8]),
    ("--seed 106 --trials 1 --grade awkward --socks 5", range(1, 9), [8]),
    ("--seed 116 --trials 1 --grade grave --socks 5 --hints", [5], [8]),
    ("--seed 1 --first 7 --trials 1", [2], [8]),
    ("--seed 1 --first 6 --trials 1", [5, 6], [5]),
    ("--seed 3 --trials 3 --grade troubling --socks 5", [1], [0, 0, 0]),
    ("--seed 1 --first 12 --trials 1", [8], [6]),
    ("--seed 3 --first 2 --trials 1 --grade grave --socks 5", [8], [1]),
    (f"--seed {2**64 - 1} --first 999 --trials 1 --grade routine --socks 9", [8], [8]),
]

# The exact thread on two sheets, by the puzzle's name and N. The second crosses itself at r5c3.
ROUTES = {
    ("study-1-trial-002", 1): "r7c4, r6c4 above",
    ("study-106-trial-001", 8): "r6c3, r5c3 above, r4c3 above, r4c4 beneath, r5c4 above, "
                                "r5c3 beneath, r5c2 beneath, r6c2 beneath, r7c2 beneath",
}


def route_of(puzzle, thread):
    left, top = (min(values) for values in zip(*puzzle.socks))

    def name(square):
        return f"r{square[1] - top + 1}c{square[0] - left + 1}"

    passes = [f"{name(square)} {'above' if is_above else 'beneath'}" for square, is_above in thread]
    return ", ".join([name(puzzle.needle)] + passes)


def check_thread(graph, puzzle, start):
    """The sheet draws just these passes, with a ring at each change of socks."""
    if not start:
        assert not any(of_class(graph, name) for name in THREAD), "the puzzle shows some thread"
        return
    assert read_thread(graph) == start, "the thread isn't the start of the answer"

    squares = [puzzle.needle] + [square for square, _ in start]
    seams = [(50 * (a[0] + b[0] + 1), 50 * (a[1] + b[1] + 1))
             for a, b in zip(squares, squares[1:]) if puzzle.socks[a] != puzzle.socks[b]]
    rings = [(int(ring.get("cx")), int(ring.get("cy"))) for ring in of_class(graph, "eyelet")]
    assert rings == seams, "the rings aren't where the socks change"

    last = of_class(graph, "above" if start[-1][1] else "beneath")[-1]
    assert numbers(last.get("d"))[-2:] == [100 * each + 50 for each in squares[-1]], \
        "the thread doesn't stop in the middle of its last square"


def check_grade(puzzle, thread, steps, wanted, grade):
    squares = [puzzle.needle] + [square for square, _ in thread]
    grades = [methods.work_out(puzzle, squares[:n + 1])[1].grade for n in range(steps, wanted + 1)]
    assert grades[0] == grade, "the stitched steps change the grade"
    assert all(other < grade for other in grades[1:]), "more steps would have kept the grade"


def check_words(path, sheet, plain_path, steps, wanted):
    caption = {
        0: "No steps are stitched, as even one would lower the grade.",
        1: "The first step is stitched for you.",
    }.get(steps, f"The first {steps} steps are stitched for you.")
    words, plain = words_of(sheet), words_of(read_page(plain_path))
    assert caption in words, "the sheet doesn't say how many steps are drawn"
    assert words.replace(f"{caption} ", "") == f"{plain} --stitched {wanted}"
    check_printing(path, sheet)


def check_trial(name, folder, plain_folder, steps, wanted):
    [answer_path] = folder.glob(f"{name}-*-answer.svg")
    path = program.puzzle_path(answer_path)
    for other in set(folder.glob(f"{name}-*")) - {path}:
        assert other.read_bytes() == (plain_folder / other.name).read_bytes(), f"{other} changed"

    sheet = read_page(path)
    graph = of_class(sheet, "graph")[0]
    [solved] = of_class(read_page(answer_path), "graph")
    puzzle, thread = read_puzzle(graph), read_thread(solved)
    assert puzzle == read_puzzle(solved), "the answer is to another puzzle"
    assert steps < len(thread), "the whole answer is drawn"

    check_thread(graph, puzzle, thread[:steps])
    check_grade(puzzle, thread, steps, wanted, int(re.search(r"GRADE (\d) OF", words_of(sheet))[1]))
    check_words(path, sheet, plain_folder / path.name, steps, wanted)
    if route := ROUTES.pop((name, wanted), None):
        assert route_of(puzzle, read_thread(graph)) == route


def main():
    for number, (options, counts, limits) in enumerate(RUNS):
        plain_folder, folder = Path(f"plain-{number}"), Path(f"stitched-{number}")
        plain_lines = program.run(plain_folder, options).splitlines()
        for wanted in counts:
            print("checking", options, "--stitched", wanted, flush=True)
            lines = program.run(folder, f"{options} --stitched {wanted}").splitlines()
            assert sorted(os.listdir(folder)) == sorted(os.listdir(plain_folder))
            for line, plain_line, limit in zip(lines, plain_lines, limits, strict=True):
                steps = min(wanted, limit)
                noun = "step" if steps == 1 else "steps"
                assert line == plain_line.replace(" socks", f" socks, {steps} {noun} stitched")
                check_trial(line.split(":")[0], folder, plain_folder, steps, wanted)
    assert not ROUTES, "a route was never checked"


main()
