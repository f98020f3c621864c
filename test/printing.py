"""Checks that a page of any kind is black on white, with nothing cut off or overlapping."""
import re

from reading import SVG


def check_printing(path, page):
    colors = set(re.findall(r"(?<!&)#\w+", path.read_text()))  # &#39; is an apostrophe.
    assert colors == {"#000", "#fff"}, "it isn't black on white"
    frames = [[int(rect.get(key)) for key in ("x", "y", "width", "height")]
              for rect in page.findall(SVG + "rect") if rect.get("class") == "rule"]
    boxes = [(x, y, x + width, y + height, "a figure") for x, y, width, height in frames]
    for rule in page.findall(SVG + "path"):
        if found := re.fullmatch(r"M(\d+) (\d+)H(\d+)", rule.get("d")):
            left, y, right = map(int, found.groups())
            boxes.append((left, y - 2, right, y + 2, "a rule"))
    for text in page.findall(SVG + "text"):
        words, size = "".join(text.itertext()), int(text.get("font-size"))
        width = 0.61 * size * len(words)
        left = int(text.get("x")) - (width if text.get("text-anchor") == "end" else 0)
        y = int(text.get("y"))
        boxes.append((left, y - 0.8 * size, left + width, y + 0.2 * size, words))
    for at, (left, top, right, bottom, name) in enumerate(boxes):
        assert 100 <= left and right <= 2000 and 100 <= top and bottom <= 2690, f"{name} is cut off"
        for other in boxes[:at]:
            is_apart = right <= other[0] or other[2] <= left or bottom <= other[1] or other[3] <= top
            assert is_apart, f"{name} overlaps {other[4]}"
