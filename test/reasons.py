"""Reads a hint's words, and checks every statement in them against what has been pencilled so far.

Each function takes the words of one deduction, and returns its conclusion as methods.py would.
"""
import re
from collections import Counter

import methods

SQUARE = r"r\d+c\d+"
SIDE = "(above|beneath)"
RELATION = "on (the same side as|the opposite side to)"
STEP_RULES = {True: "a step into another sock switches sides",
              False: "a step within one sock keeps its side"}
NEED = r"Counting its holes, Specimen (\w) needs (\d+) more on top\."


def read(pattern, words):
    found = re.fullmatch(pattern, words)
    assert found, f"can't read: {words}"
    return found.groups()


class Scene:
    """A paper just before a hint."""

    def __init__(self, paper):
        self.paper, self.sides = paper, paper.sides()
        self.left, self.top = map(min, zip(*paper.puzzle.socks))

    def square(self, name):
        row, column = map(int, read(r"r(\d+)c(\d+)", name))
        square = (self.left + column - 1, self.top + row - 1)
        assert square not in self.paper.puzzle.holes, "a hole's pass isn't named"
        return square, None

    def side(self, one):
        assert one != self.paper.needle, "the needle has no side"
        group, is_flipped = self.sides[one]
        return None if group != self.paper.needle else "above" if is_flipped else "beneath"

    def pieces(self, steps):
        return methods.spread(self.paper.exits, [(*step, False) for step in steps])

    def no_step(self, words):
        a, b, reason = read(rf"No thread joins ({SQUARE}) and ({SQUARE})\. (.*)", words)
        return (self.square(a), self.square(b)), a, b, reason

    def need(self, words):
        name, side, letter, wanted, reason = read(rf"({SQUARE}) is {SIDE}\. {NEED} (.*)", words)
        one = self.square(name)
        true_wanted, unknown = dict(zip(self.paper.puzzle.demands, self.paper.demands()))[letter]
        assert int(wanted) == true_wanted and one in unknown
        return one, side == "above", true_wanted, unknown, reason


def loops(scene, words):
    (a, b), _, _, reason = scene.no_step(words)
    piece = scene.pieces(scene.paper.drawn(scene.paper.steps))
    assert reason == (
        "They are the two ends of one piece of thread, so that would close a loop."
        if piece[a] == piece[b] else
        "The thread from the needle would reach the knot too soon, with squares left.")
    return (a, b), False


def sides(scene, words):
    (a, b), first, second, reason = scene.no_step(words)
    if scene.paper.needle in (a, b):
        name, wool = (second, b) if a == scene.paper.needle else (first, a)
        assert reason == (f"{name} is {scene.side(wool)}, but the thread from the needle must enter "
                          "its first sock above.")
    else:
        known = (f"Both are {scene.side(a)}" if scene.side(a) == scene.side(b) else
                 f"{first} is {scene.side(a)} and {second} is {scene.side(b)}")
        assert reason == f"{known}, but {STEP_RULES[scene.paper.switches((a, b))]}."
    return (a, b), False


def rivals(scene, words):
    (a, b), _, _, reason = scene.no_step(words)
    assert scene.side(a) is None and scene.side(b) is None
    known = "the same" if scene.sides[a] == scene.sides[b] else "opposite"
    assert reason == (f"Neither side is settled yet, but they are known to be {known}, while "
                      f"{STEP_RULES[scene.paper.switches((a, b))]}.")
    return (a, b), False


def tally(scene, words):
    one, is_above, wanted, unknown, reason = scene.need(words)
    paper = scene.paper
    run = scene.pieces(step for step in paper.drawn(paper.steps) if not paper.switches(step))
    length = sum(run[other] == run[one] for other in unknown)
    subject = "This square" if length == 1 else "This square's run"
    rest = len(unknown) - length
    if is_above:
        assert reason == f"{subject} adds {length}, and without it the rest could add only {rest}."
        assert rest < wanted
    else:
        assert reason == f"{subject} would add {length}, which is too many." and length > wanted
    return one, paper.needle, is_above


def sums(scene, words):
    one, is_above, wanted, unknown, reason = scene.need(words)
    sizes = Counter(scene.sides[other] for other in unknown)

    def gives(member):
        """What its group puts on top if this member is above, and if it's beneath."""
        group, is_flipped = scene.sides[member]
        return sizes[group, is_flipped], sizes[group, not is_flipped]

    right, wrong = gives(one) if is_above else reversed(gives(one))
    [why] = read(rf"This square's group gives {right} that way up, or {wrong} turned over, (.*)\.",
                 reason)
    others = {scene.sides[other][0] for other in unknown} - {scene.sides[one][0]}
    if why == "which is too many":
        assert wrong > wanted
    elif why == "and no other squares are left to count":
        assert not others and wrong != wanted
    else:
        [listed] = read(rf"and the rest can't add up to {wanted - wrong}: (.*)", why)
        totals = {0}
        for part in listed.split("; "):
            if "lone" in part:
                count, most = map(int, read(r"(\d+) lone squares? can give up to (\d+)", part))
                assert count == most == len(others)
                assert all(sizes[group, False] + sizes[group, True] == 1 for group in others)
                counts, others = range(count + 1), set()
            else:
                name, a, b = read(rf"({SQUARE})'s(?: group gives)? (\d+)(?: or (\d+))?", part)
                counts = (int(a), int(b or a))
                assert scene.square(name) in unknown and counts == gives(scene.square(name))
                others.remove(scene.sides[scene.square(name)][0])
            totals = {total + count for total in totals for count in counts}
        assert not others and wanted - wrong not in totals
    return one, scene.paper.needle, is_above


def forks(scene, words):
    paper = scene.paper
    outcome, subject, wanted, count, listed, agreed = read(
        r"(.*?)\. (.*) must take (\d) of its (\d) open exits, so it takes at least one of those to "
        r"(.*)\. They agree: (.*)\.", words)

    def described(text):
        name, note = read(rf"({SQUARE})(?: \((.*)\))?", text)
        one = scene.square(name)
        assert note == ("the needle" if one == paper.needle else scene.side(one))
        return one

    def claimed(text):
        """Reads "above" or "on the same side as r1c2", as where that leaves a square standing."""
        if text in ("above", "beneath"):
            return paper.needle, text == "above"
        relation, name = read(rf"{RELATION} ({SQUARE})", text)
        assert scene.side(scene.square(name)) is None
        group, is_flipped = scene.sides[scene.square(name)]
        return group, is_flipped != ("opposite" in relation)

    at_needle = re.fullmatch(rf"The needle, at ({SQUARE}),", subject)
    fork = scene.square(at_needle[1]) if at_needle else described(subject)
    assert bool(at_needle) == (fork == paper.needle)
    exits = {a if b == fork else b for a, b in paper.undecided(paper.exits[fork])}
    named = {described(text) for text in re.split(", | and ", listed)}
    assert (int(wanted), int(count)) == (paper.ends_wanted(fork), len(exits))
    assert named <= exits and len(exits - named) < int(wanted)

    [standing] = {(scene.sides[far][0], scene.sides[far][1] != paper.switches((fork, far)))
                  for far in named}
    if at_needle:
        assert agreed == "those squares share a side, and the thread enters its first sock above"
    else:
        assert claimed(*read("each would put it (.*)", agreed)) == standing

    # What it says follows has to be news, and just what the fork gives.
    name, where = read(rf"({SQUARE}) is (.*)", outcome)
    one = scene.square(name)
    assert scene.side(one) is None and one in named | {fork}
    assert ties_the_same(paper, (one, *claimed(where)), (fork, *standing))
    if where not in ("above", "beneath"):
        assert one == fork and scene.square(where.split()[-1]) in named
    return fork, *standing


def ties_the_same(paper, first, second):
    def sides_with(tie):
        along_thread = [(*step, paper.switches(step)) for step in paper.drawn(paper.steps)]
        return methods.spread(paper.exits, paper.ties + along_thread + [tie])

    return sides_with(first) == sides_with(second)


READERS = {read_one.__name__.upper(): read_one
           for read_one in (loops, sides, tally, rivals, sums, forks)}
