"""Reads a page's words, its puzzle and its thread back from the SVG."""
import re
import xml.etree.ElementTree as ElementTree
from collections import namedtuple

SVG = "{http://www.w3.org/2000/svg}"

# The classes of all that's drawn for a thread.
THREAD = ("above", "beneath", "lead", "eyelet", "clearing")

# `socks` maps each square to its sock's letter, and the needle's square to None.
Puzzle = namedtuple("Puzzle", "socks holes needle knot demands")


def read_page(path):
    return ElementTree.parse(path).getroot()


def numbers(text):
    return [float(n) if "." in n else int(n) for n in re.findall(r"-?\d+(?:\.\d+)?", text)]


def of_class(parent, name):
    return [element for element in parent.iter() if element.get("class") == name]


def words_of(page):
    return " ".join("".join(text.itertext()) for text in page.findall(SVG + "text"))


def margin_of(page):
    lines = [text for text in page.findall(SVG + "text") if text.find(SVG + "tspan") is not None]
    return " ".join("".join(line.itertext()) for line in lines)


def square_at(x, y):
    return (x // 100, y // 100)


def read_puzzle(graph):
    def squares_of(name):
        return [square_at(*numbers(mark.get("transform"))) for mark in of_class(graph, name)]

    [needle], [knot] = squares_of("needle"), squares_of("knot")
    socks, demands = {needle: None}, {}
    for specimen in of_class(graph, "specimen"):
        [outline], [letter] = of_class(specimen, "sock"), of_class(specimen, "letter")
        a, b, c, d, e, f = numbers(specimen[0].get("transform"))
        cuff = numbers(outline.get("d"))[1]
        toe = numbers(outline.get("d").split("C")[1])[4]
        for v in range(50, cuff, 100):
            for u in range(50, toe if v < 200 else 200, 100):
                square = square_at(a * u + c * v + e, b * u + d * v + f)
                assert square not in socks, "two things overlap"
                socks[square] = letter.text
        for label in [letter] + of_class(specimen, "demand"):
            x, y = int(label.get("x")), int(label.get("y"))
            around = {socks.get(square_at(x + dx, y + dy)) for dx in (-40, 40) for dy in (-40, 40)}
            assert around == {letter.text}, "a label is off its sock"
        for demand in of_class(specimen, "demand"):
            demands[letter.text] = int(demand.text)
    return Puzzle(socks, set(squares_of("hole")), needle, knot, demands)


def read_thread(graph):
    """Returns (square, is_above) for each pass after the needle's, in the order they join up."""
    stretches = {}
    for name in ("above", "beneath"):
        for path in of_class(graph, name):
            values = numbers(path.get("d"))
            points = list(zip(values[::2], values[1::2]))
            centers = [square_at(x, y) for x, y in points if x % 100 == 50 == y % 100]
            stretches[points[0]] = ([(square, name == "above") for square in centers], points[-1])
    [lead] = of_class(graph, "lead")
    thread, point = [], tuple(numbers(lead.get("d"))[-2:])
    while stretches:
        passes, point = stretches.pop(point)
        thread += passes
    return thread
