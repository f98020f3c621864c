"""Solves a puzzle by the methods that the answer sheet prints, and by nothing else.

Each method stands under its printed wording, and sheets.py checks that the sheet still has those
words. If they change, change the method to do what they now say, and not what the program does.
"""
from collections import Counter, namedtuple

Method = namedtuple("Method", "name grade wording find")
METHODS = []  # Easiest first.


def printed_as(grade, wording):
    def add(find):
        METHODS.append(Method(find.__name__.upper(), grade, " ".join(wording.split()), find))
    return add


def spread(passes, ties):
    """Maps each pass to (its group, whether it's opposite to that group's first pass)."""
    beside = {one: [] for one in passes}
    for a, b, is_opposite in ties:
        beside[a].append((b, is_opposite))
        beside[b].append((a, is_opposite))
    found = {}
    for first in passes:
        waiting = [] if first in found else [(first, False)]
        while waiting:
            one, is_flipped = waiting.pop()
            if one not in found:
                found[one] = (first, is_flipped)
                waiting += [(other, is_flipped != flips) for other, flips in beside[one]]
            assert found[one] == (first, is_flipped), "the methods contradict each other"
    return found


class Paper:
    """What has been pencilled so far. A pass is (square, axis), and only a hole has two."""

    def __init__(self, puzzle):
        self.puzzle = puzzle
        self.needle, self.knot = (puzzle.needle, None), (puzzle.knot, None)
        self.steps = []
        for x, y in puzzle.socks:
            for axis, other in (("across", (x + 1, y)), ("down", (x, y + 1))):
                if other in puzzle.socks:
                    ends = ((x, y), other)
                    self.steps.append(tuple((s, axis if s in puzzle.holes else None) for s in ends))
        self.exits = {self.needle: []}  # The needle comes first, so that it leads its group.
        for step in self.steps:
            for end in step:
                self.exits.setdefault(end, []).append(step)
        self.is_thread = {}
        self.ties = [((hole, "across"), (hole, "down"), True) for hole in puzzle.holes]

    def sock(self, one):
        return self.puzzle.socks[one[0]]

    def switches(self, step):
        return self.sock(step[0]) != self.sock(step[1])

    def undecided(self, steps):
        return [step for step in steps if step not in self.is_thread]

    def drawn(self, steps):
        return [step for step in steps if self.is_thread.get(step)]

    def ends_wanted(self, one):
        return (1 if one in (self.needle, self.knot) else 2) - len(self.drawn(self.exits[one]))

    def sides(self):
        along_thread = [(*step, self.switches(step)) for step in self.drawn(self.steps)]
        return spread(self.exits, self.ties + along_thread)

    def clashes(self, sides):
        return [(a, b) for a, b in self.undecided(self.steps)
                if sides[a][0] == sides[b][0]
                and (sides[a][1] != sides[b][1]) != self.switches((a, b))]

    def demands(self):
        """Yields how many more squares each numbered sock wants, and its passes of unknown side."""
        sides = self.sides()
        for letter, demand in self.puzzle.demands.items():
            holes = sum(self.puzzle.socks[hole] == letter for hole in self.puzzle.holes)
            plain = [one for one in self.exits if self.sock(one) == letter and one[1] is None]
            above = sum(sides[one] == (self.needle, True) for one in plain)
            yield demand - holes - above, [one for one in plain if sides[one][0] != self.needle]


# A method yields all that it can conclude at once. That's (step, whether the thread takes it), or
# (pass, other pass, whether they're on opposite sides). To be opposite the needle is to be above.

@printed_as(1, """A square has two ends of thread, a hole four, the needle and the knot one.
    With just enough exits, use them all; with enough thread, close the rest.""")
def exits(paper):
    for one, steps in paper.exits.items():
        undecided, wanted = paper.undecided(steps), paper.ends_wanted(one)
        if wanted in (0, len(undecided)):
            yield from ((step, wanted > 0) for step in undecided)


@printed_as(1, """No step may close a loop, or join the needle's thread to the knot's with squares
    left.""")
def loops(paper):
    piece = spread(paper.exits, [(*step, False) for step in paper.drawn(paper.steps)])
    ends = {piece[paper.needle], piece[paper.knot]}
    are_squares_left = set(piece.values()) != ends
    for a, b in paper.undecided(paper.steps):
        if piece[a] == piece[b] or ({piece[a], piece[b]} == ends and are_squares_left):
            yield (a, b), False


@printed_as(1, """Sides spread from the needle or any known square, along thread and across holes.
    No step may join two squares whose known sides it would contradict.""")
def sides(paper):
    known = paper.sides()
    return ((step, False) for step in paper.clashes(known) if known[step[0]][0] == paper.needle)


@printed_as(2, """Count a sock's holes first, as one each. A square or run of squares that would
    overshoot its demand is beneath. One that the demand cannot do without is above.""")
def tally(paper):
    in_one_sock = [step for step in paper.drawn(paper.steps) if not paper.switches(step)]
    run = spread(paper.exits, [(*step, False) for step in in_one_sock])
    for wanted, unknown in paper.demands():
        for one in unknown:
            length = sum(run[other] == run[one] for other in unknown)
            if length > wanted:
                yield one, paper.needle, False
            if len(unknown) - length < wanted:
                yield one, paper.needle, True


@printed_as(3, """Thread and holes can show that two squares are on the same side, or opposite
    sides, before either is known. No step may contradict that.""")
def rivals(paper):
    return ((step, False) for step in paper.clashes(paper.sides()))


@printed_as(4, """Squares whose sides depend on each other turn over together.
    If only one way up lets the sock's total come out, that is the way.""")
def sums(paper):
    known = paper.sides()
    for wanted, unknown in paper.demands():
        sizes = Counter(known[one] for one in unknown)
        groups = {group for group, _ in sizes}
        for one in unknown:
            group, is_flipped = known[one]
            totals = {0}
            for other in groups - {group}:
                totals = {total + sizes[other, way] for total in totals for way in (False, True)}
            can_be_above = wanted - sizes[group, is_flipped] in totals
            can_be_beneath = wanted - sizes[group, not is_flipped] in totals
            if can_be_above != can_be_beneath:
                yield one, paper.needle, can_be_above


@printed_as(4, """If a square cannot avoid the exits that would put it on one side, it is on that
    side, whichever of them the thread takes. The side need not be known: it may be only the same
    as another square's, or the opposite. RIVALS and SUMS can then use that.""")
def forks(paper):
    known = paper.sides()
    for one, steps in paper.exits.items():
        outcomes = []
        for step in paper.undecided(steps):
            group, is_flipped = known[step[0] if step[1] == one else step[1]]
            outcomes.append((group, is_flipped != paper.switches(step)))
        for outcome in outcomes:
            ways_round = sum(other != outcome for other in outcomes)
            if ways_round < paper.ends_wanted(one) and outcome[0] != known[one][0]:
                yield one, *outcome


def work_out(puzzle, start=()):
    """Turns to each method only when all the easier ones are stuck. `start` has the squares of any
    thread that's drawn already.

    Returns the thread's steps as pairs of squares, the hardest method that was needed, and the
    socks where it could first be used.
    """
    paper, hardest, places = Paper(puzzle), -1, set()
    given = set(map(frozenset, zip(start, start[1:])))
    paper.is_thread.update(((a, b), True) for a, b in paper.steps if {a[0], b[0]} in given)
    while paper.undecided(paper.steps):
        for level, method in enumerate(METHODS):
            if conclusions := list(method.find(paper)):
                break
        assert conclusions, "the printed methods don't finish the puzzle"
        if level > hardest:
            hardest = level
            places = {paper.sock(one) for found in conclusions
                      for one in (found[0] if len(found) == 2 else found[:1])}
        paper.is_thread.update(found for found in conclusions if len(found) == 2)
        paper.ties += [found for found in conclusions if len(found) == 3]
    return {frozenset((a[0], b[0])) for a, b in paper.drawn(paper.steps)}, METHODS[hardest], places
