"""replay.py STEPS REPORT DRAWING...

Turns the steps file back into the path of the arm's tip, and compares that with the drawings and
the report. It's written from README.md and NOTES.md, and shares nothing with the program.
Points are complex numbers, in millimeters.
"""
import cmath
import math
import re
import sys
from collections import defaultdict
from itertools import takewhile

LINK = 102.5
STEP = math.tau / 12_800
ACCURACY = 0.2
TABLE_RADIUS = 200
WIPE_PITCH = 2


def read_steps(path):
    """Returns each place that the tip visits, and the time of each."""
    trail, times, shoulder, elbow = [0j], [0], 0, 0
    for line in open(path).readlines()[1:]:
        time, shoulder_step, elbow_step = map(int, line.split())
        assert time >= times[-1], f"time runs backward at {line}"
        shoulder, elbow = shoulder + shoulder_step, elbow + elbow_step
        times.append(time)
        trail.append(cmath.rect(LINK, shoulder * STEP) - cmath.rect(LINK, (shoulder - elbow) * STEP))
    return trail, times


class Shape:
    """A line, as points so close together that the distance to one is the distance to the line."""

    def __init__(self, name, points, reach=ACCURACY):
        self.name, self.points, self.reach = name, points, reach
        self.squares = defaultdict(list)
        for index, at in enumerate(points):
            for square in {self.square(at + reach * side) for side in (1 + 1j, 1 - 1j, -1 + 1j, -1 - 1j)}:
                self.squares[square].append(index)

    def square(self, at):
        side = 2.1 * self.reach  # So all that's within reach of a point is in four squares.
        return at.real // side, at.imag // side

    def points_near(self, at):
        return [i for i in self.squares.get(self.square(at), ()) if abs(self.points[i] - at) <= self.reach]

    def has(self, at):
        return any(abs(self.points[i] - at) <= self.reach for i in self.squares.get(self.square(at), ()))

    def finish(self, trail, start):
        """Returns when the trail has first been over all of the line, without leaving it."""
        passed = set()
        for moment in range(start, len(trail)):
            near = self.points_near(trail[moment])
            passed.update(near)
            if len(passed) == len(self.points):
                return moment
            if passed and not near and not self.has(trail[moment]):
                passed = set()
        sys.exit(f"{self.name} is never drawn whole, in its turn")


class Wipe(Shape):
    """The spiral is too long for close points, so it's known by its formula, and ticked off by a few."""

    def __init__(self, name):
        turns = [i / 8 for i in range(8 * (TABLE_RADIUS // WIPE_PITCH + 1) + 1)]
        super().__init__(name, [cmath.rect(min(t * WIPE_PITCH, TABLE_RADIUS), t * math.tau) for t in turns])

    def has(self, at):
        off = math.remainder(abs(at) - cmath.phase(at) / math.tau * WIPE_PITCH, WIPE_PITCH)
        return abs(off) <= ACCURACY or not 1 < abs(at) < TABLE_RADIUS - ACCURACY


def sampled(place, length):
    count = math.ceil(length / 0.05) + 1
    return [place(i / count) for i in range(count + 1)]


def straight(a, b):
    return sampled(lambda t: a + (b - a) * t, abs(b - a))


def bend(a, b, c, d):
    return sampled(
        lambda t: a * (1 - t) ** 3 + 3 * b * t * (1 - t) ** 2 + 3 * c * t**2 * (1 - t) + d * t**3,
        3 * max(abs(b - a), abs(c - b), abs(d - c)),
    )


def stroke_points(word, numbers):
    points = [complex(x, y) for x, y in zip(numbers[::2], numbers[1::2])]
    if word == "circle":
        return sampled(lambda t: points[0] + cmath.rect(numbers[2], t * math.tau), numbers[2] * math.tau)
    if word == "curve":
        return [at for i in range(0, len(points) - 1, 3) for at in bend(*points[i : i + 4])]
    return [at for a, b in zip(points[:1] + points, points) for at in straight(a, b)]


def read_drawings(paths):
    """Returns a list of shapes for each drawing, and the seconds of pause after each count of drawings.
    A wipe is a drawing of its own."""
    drawings, pauses = [], defaultdict(int)
    for path in paths:
        drawings.append([])
        for number, line in enumerate(open(path), 1):
            match line.partition("#")[0].replace(",", " ").split():
                case ["wipe"]:
                    drawings += [[Wipe(f"{path}:{number}")], []]
                case ["pause", seconds]:
                    pauses[sum(1 for shapes in drawings if shapes)] += int(seconds)
                    drawings.append([])
                case [word, *numbers]:
                    points = stroke_points(word, [float(text) for text in numbers])
                    drawings[-1].append(Shape(f"{path}:{number}", points))
    return [shapes for shapes in drawings if shapes], pauses


def is_nearer_center(later):
    """Whether the drawings before the next wipe come at least as near the center as the edge."""
    drawings = takewhile(lambda shapes: not isinstance(shapes[0], Wipe), later)
    radii = [abs(at) for shapes in drawings for shape in shapes for at in shape.points]
    return min(radii) <= TABLE_RADIUS - max(radii)


def read_cuts(report):
    # The report rounds to 0.1 mm.
    return [
        Shape(line, straight(complex(float(a), float(b)), complex(float(c), float(d))), ACCURACY + 0.1)
        for line, a, b, c, d in re.findall(r"(from (\S+),(\S+) to (\S+),(\S+)), on the way", report)
    ]


def check_routes(trail, strokes, cuts):
    """The trail is on a stroke or a cut, or else strokes take in the middle 4 mm of its mark."""
    lines = Shape("lines", [at for shape in strokes + cuts for at in shape.points[::4]], 1 + ACCURACY)
    grooves = Shape("grooves", [at for shape in strokes for at in shape.points[::4]], 3.5 + ACCURACY)
    for at in trail:
        is_hidden = lines.has(at) or all(grooves.has(at + cmath.rect(2, i * math.tau / 8)) for i in range(8))
        assert is_hidden, f"the route at {at:.1f} isn't reported"


def wait_out(trail, times, finished, seconds):
    """Returns the moment at which the arm stands still for so long, before it has left its place."""
    moment = finished
    while times[moment + 1] - times[moment] < seconds * 1_000_000:
        moment += 1
        assert abs(trail[moment] - trail[finished]) < 1, f"the arm doesn't wait for {seconds} s"
    return moment


def main(steps_path, report_path, *drawing_paths):
    trail, times = read_steps(steps_path)
    drawings, pauses = read_drawings(drawing_paths)
    report = open(report_path).read()
    seconds = math.ceil(times[-1] / 1e6) + pauses[len(drawings)]
    assert f"Time: {seconds // 3600}:{seconds // 60 % 60:02}:{seconds % 60:02}\n" in report

    # What shows, in a pause or at the end, is what has come since the last wipe.
    finished, wiped, showing, ran_inward, designs = 0, 0, [], [], []
    for number, shapes in enumerate(drawings):
        if pauses[number]:
            finished = wait_out(trail, times, finished, pauses[number])
            designs.append((wiped, finished, list(showing)))
        finished = max(shape.finish(trail, finished) for shape in shapes)
        showing += shapes
        if isinstance(shapes[0], Wipe):
            ran_inward.append(abs(trail[finished]) < 1)
            later = drawings[number + 1 :]
            if later and not isinstance(later[0][0], Wipe) and ran_inward[-1] != is_nearer_center(later):
                finished = shapes[0].finish(trail, finished)
                ran_inward.append(abs(trail[finished]) < 1)
            wiped, showing = finished, []
    assert all(a != b for a, b in zip(ran_inward, ran_inward[1:])), "two passes in a row run the same way"
    assert all(abs(at - trail[finished]) < 1 for at in trail[finished:]), "the arm goes on after the last stroke"

    designs.append((wiped, len(trail), showing))
    cuts, made = read_cuts(report), designs[0][0]
    assert f"Cuts across the design: {len(cuts)}," in report
    for cut in cuts:
        made = cut.finish(trail, made)
    for start, end, strokes in designs:
        check_routes(trail[start:end], strokes, cuts)


main(*sys.argv[1:])
