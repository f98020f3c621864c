"""Checks what a sheet's margin says against what its drawing shows."""
import re


def entries(margin, puzzle):
    """Maps each sock's letter to the rest of its note."""
    before, *parts = re.split(r" ?Specimen ([A-Z])", margin)
    letters = sorted(set(puzzle.socks.values()) - {None})
    assert before == "" and parts[::2] == letters, "the socks don't have one note each"
    return dict(zip(letters, parts[1::2]))


def touching(puzzle, letter):
    return {puzzle.socks.get(beside) for (x, y), sock in puzzle.socks.items() if sock == letter
            for beside in ((x - 1, y), (x + 1, y), (x, y - 1), (x, y + 1))} - {letter, None}


def check_cases(margin, puzzle):
    said = []
    for letter, note in entries(margin, puzzle).items():
        demands = [f" Demands {puzzle.demands[letter]} on top."] if letter in puzzle.demands else []
        assert re.findall(r" Demands[^.]*\.", note) == demands, f"{letter}'s demand is wrong"
        note = note.replace("".join(demands), "")
        assert not re.search(r"\d", note), f"{letter}'s note gives away a number"

        _, pattern, remarks = note.split(", ", 2)
        complaint, *others = remarks.removesuffix(".").split(". ")
        rivals = set(re.findall(r"\b[A-Z]\b", complaint))
        assert rivals <= touching(puzzle, letter), f"{letter} doesn't touch its rival"
        said += [pattern, re.sub(r"\b[A-Z]\b", "#", complaint), *others]
    assert len(set(said)) == len(said), "two socks share a pattern, a complaint or a history"


def check_findings(margin, puzzle, thread):
    visits = [puzzle.socks[square] for square, _ in thread]
    for letter, note in entries(margin, puzzle).items():
        rivals = [after for here, after in zip(visits, visits[1:]) if here == letter != after]
        how_often = {1: "once,", 2: "twice, first"}.get(len(rivals), f"{len(rivals)} times, first")
        on_top = len({square for square, is_above in thread
                      if is_above and puzzle.socks[square] == letter})
        total = list(puzzle.socks.values()).count(letter)
        demanded = ", as demanded" if letter in puzzle.demands else ""
        finding = f" was left {how_often} for {rivals[0]}. On top: {on_top} of {total}{demanded}."
        assert note.startswith(finding), f"{letter}'s finding should be:{finding}"

        # A crowded margin may leave a reaction out.
        if reaction := note.removeprefix(finding):
            boasts = ("first" in reaction, "last" in reaction or "knot" in reaction)
            assert boasts == (letter == visits[0], letter == visits[-1]), f"{letter} boasts wrongly"
