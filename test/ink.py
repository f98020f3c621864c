"""Works out where a figure's SVG puts its ink. Lengths are in hundredths of a square.

A point is a complex number.
"""
import cmath
import math
import re
from collections import namedtuple

# `lines` has a list of closely spaced points for each unbroken line. The pen reaches `half_width`
# to each side of them.
Mark = namedtuple("Mark", "name tag lines half_width is_white origin")
NUMBER = r"-?\d+(?:\.\d+)?"


def curve(*controls):
    def at(t, points):
        while len(points) > 1:
            points = [a + (b - a) * t for a, b in zip(points, points[1:])]
        return points[0]

    count = 1 + int(sum(abs(b - a) for a, b in zip(controls, controls[1:])))
    return [at(step / count, controls) for step in range(1, count + 1)]


def arc(center, start, angle):
    count = 12 + int(abs(angle * (start - center)))
    return [center + (start - center) * cmath.exp(1j * angle * step / count)
            for step in range(1, count + 1)]


def arc_between(start, end, radius, is_large, is_clockwise):
    half = (end - start) / 2
    rise = 1j * half / abs(half) * math.sqrt(max(0, radius ** 2 - abs(half) ** 2))
    center = start + half + (rise if is_large != is_clockwise else -rise)
    angle = cmath.phase((end - center) / (start - center)) % math.tau
    return arc(center, start, angle if is_clockwise else angle - math.tau)


def trace(path):
    """Returns the lines of some path data."""
    lines, here, control = [], 0j, 0j
    for letter, text in re.findall(r"([A-Za-z])([^A-Za-z]*)", path):
        command, values = letter.upper(), [float(n) for n in re.findall(NUMBER, text)]
        if command == "Z":
            lines[-1] += curve(here, lines[-1][0])
            here = lines[-1][0]
            continue
        size = dict(M=2, L=2, H=1, V=1, Q=4, T=2, C=6, S=4, A=7)[command]
        for at in range(0, len(values), size):
            given, base = values[at:at + size], here if letter.islower() else 0j
            points = [base + complex(x, y) for x, y in zip(given[::2], given[1::2])]
            if command == "M" and at == 0:
                lines.append(points)
            elif command == "A":
                end = base + complex(*given[5:])
                lines[-1] += arc_between(here, end, given[0], given[3], given[4])
            else:
                if command == "H":
                    points = [complex(base.real + given[0], here.imag)]
                elif command == "V":
                    points = [complex(here.real, base.imag + given[0])]
                elif command in "ST":
                    points.insert(0, 2 * here - control)
                lines[-1] += curve(here, *points)
                control = [here, *points][-2]
            here = lines[-1][-1]
    return lines


def transformed(point, transforms):
    for name, text in reversed(re.findall(r"(\w+)\((.*?)\)", transforms)):
        values = [float(n) for n in text.split()]
        if name == "rotate":
            point *= cmath.exp(1j * math.radians(*values))
        else:
            a, b, c, d, e, f = dict(matrix=values, translate=[1, 0, 0, 1, *values])[name]
            point = point.real * complex(a, b) + point.imag * complex(c, d) + complex(e, f)
    return point


def shape(tag, element):
    def length(name):
        return float(element.get(name, 0))

    if tag == "path":
        return trace(element.get("d"))
    if tag == "rect":
        x, y, width, height = map(length, ("x", "y", "width", "height"))
        return trace(f"M{x} {y}h{width}v{height}H{x}Z")
    across, down = map(length, dict(circle=("r", "r"), ellipse=("rx", "ry"))[tag])
    return [[complex(length("cx") + point.real, length("cy") + point.imag * down / across)
             for point in arc(0, across, math.tau)]]


def marks(parent, style, transforms=""):
    """Yields all that's drawn on the graph paper but its text, in the order that it's painted."""
    for element in parent:
        tag, name = element.tag.split("}")[1], element.get("class")
        placed = transforms + element.get("transform", "")
        if tag == "g":
            yield from marks(element, style, placed)
        elif tag != "text" and name not in ("fine", "coarse"):
            rules = " ".join(re.findall(rf"\.{name}\b[^{{]*{{(.*?)}}", style))
            [width] = re.findall(rf"stroke-width: ({NUMBER})", rules) or [0]
            width = element.get("stroke-width", width)
            origin, right, down = (transformed(point, placed) for point in (0j, 1 + 0j, 1j))
            lines = [[origin + point.real * (right - origin) + point.imag * (down - origin)
                      for point in line] for line in shape(tag, element)]
            yield Mark(name, tag, lines, float(width) / 2, "#fff" in rules, origin)


def nearest(mark, point):
    return min(abs(other - point) for line in mark.lines for other in line) - mark.half_width


def farthest(mark, point):
    return max(abs(other - point) for line in mark.lines for other in line) + mark.half_width


def middle(line):
    xs, ys = [point.real for point in line], [point.imag for point in line]
    return complex(min(xs) + max(xs), min(ys) + max(ys)) / 2


def difference(*shapes):
    """How far either of two sets of lines strays from the other, when both have a radius of 1."""
    def resized(lines):
        points = [point for line in lines for point in line]
        center = middle(points)
        radius = max(abs(point - center) for point in points)
        return [(point - center) / radius for point in points]

    first, second = map(resized, shapes)
    return max(min(abs(point - other) for other in others)
               for points, others in ((first, second), (second, first)) for point in points)
