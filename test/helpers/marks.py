"""Sorts and measures the marks that ink.py reads. A box is (left, top, right, bottom) on the page."""
from . import ink


def is_a(tag, mark):
    return ink.tag(mark.groups[-1].element) == tag


def is_dashed(mark):
    return mark.style["stroke-dasharray"] != "none"


def is_filled(mark):
    return mark.style["fill"] != "none" and any(len(line) > 2 for line in ink.visible(mark))


def group_with(mark, attribute):
    return next((group for group in mark.groups[1:] if attribute in group.element.attrib), None)


def split_by(marks, attribute):
    """Gathers marks by the outermost element around them that has this attribute, or None."""
    parts = {}
    for mark in marks:
        parts.setdefault(group_with(mark, attribute), []).append(mark)
    return parts


def reach(mark, group):
    """Returns how far a mark's stroke goes past its outline, in a group's units."""
    width = 0 if mark.style["stroke"] == "none" else float(mark.style["stroke-width"])
    return width / 2 * abs(mark.groups[-1].unit / group.unit)


def bounds(marks):
    points = [point for mark in marks for line in ink.visible(mark) for point in line]
    xs, ys = [point.real for point in points], [point.imag for point in points]
    margin = max(reach(mark, mark.groups[0]) for mark in marks)
    return min(xs) - margin, min(ys) - margin, max(xs) + margin, max(ys) + margin


def middle(box):
    return complex(box[0] + box[2], box[1] + box[3]) / 2


def overlap(first, second):
    return all(first[axis] < second[axis + 2] and second[axis] < first[axis + 2] for axis in (0, 1))


def is_inside(box, outer):
    return outer[0] <= box[0] and outer[1] <= box[1] and box[2] <= outer[2] and box[3] <= outer[3]


def words(marks):
    """Returns each text's words, and the point that it's centered on."""
    texts = [(mark.groups[-1].element.text, bounds([mark])) for mark in marks if is_a("text", mark)]
    return [(text, middle(box)) for text, box in texts]
