"""Reads the SVG back, as a viewer would."""
import re
import xml.etree.ElementTree as ElementTree

SVG = "{http://www.w3.org/2000/svg}"

# In pixels, at the default --width.
WIDTH, MARGIN, ROW_HEIGHT, CHAR_WIDTH = 1200, 20, 20, 7.3
GRAPH_WIDTH = WIDTH - 2 * MARGIN

# Each list goes from the weakest color to the strongest.
GRAY = "#e4e2de"
REDS = ["#f3ddd2", "#f9b896", "#f2825a", "#c92f24"]
BLUES = ["#dae4ee", "#b9d5ee", "#7fb0dd", "#2f6cb3"]


def read(path):
    return ElementTree.parse(path).getroot()


def groups(svg, kind):
    """A group is a "box" of the graph, or a row of the lists, which is a "culprit" or "lost"."""
    return [group for group in svg.iter(SVG + "g") if kind in group.get("class").split()]


def rect_of(group):
    return group.find(SVG + "rect")


def texts(element):
    return ["".join(text.itertext()) for text in element.findall(SVG + "text")]


def hover_lines(group):
    return group.find(SVG + "title").text.split("\n")


def tooltip(group):
    """Returns the name, and then the pair of counts on each line."""
    name, *lines = hover_lines(group)
    pairs = [tuple(map(int, re.findall(r"(\d+) \(", line.replace(",", "")))) for line in lines]
    return (re.sub(r" \((new|vanished)\)$", "", name), *pairs)


def hover_numbers(line):
    """Returns the change, and the percentages before and after."""
    before, after, change = re.fullmatch(r"\w+: \S+ \((.*)\) → \S+ \((.*)\), (.*)", line).groups()
    return [change, before, after]
