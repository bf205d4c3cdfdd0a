#!/usr/bin/env python3
"""Plays the tester for whole boards: random ones against a plain model, and then large ones."""
import csv
import io
import random
import shutil
import subprocess
from collections import Counter
from fractions import Fraction
from itertools import combinations

from planner import command, environment, plan_command


def run_command(line, exit_code=0, crash_after=""):
    done = subprocess.run(line, capture_output=True, text=True, env=environment(crash_after))
    assert done.returncode == exit_code, (line, done.returncode, done.stderr)
    return done.stdout


def run(*arguments, exit_code=0):
    return run_command(command(*arguments), exit_code)


def plan(job, shapes, clearance, max_group, crash_after=""):
    """Writes the board's files and plans it. Returns its first tests."""
    with open("nets", "w") as file:
        file.writelines(net + "\n" for net in sorted({shape[1] for shape in shapes}))
    with open("geometry", "w") as file:
        file.writelines(" ".join(map(str, shape)) + "\n" for shape in shapes)
        file.write("end\n")
    run_command(plan_command(job, serial=job, clearance=clearance, max_group=max_group), crash_after=crash_after)
    return waiting_tests(job)


def waiting_tests(job):
    return list(csv.DictReader(io.StringIO(run("tests", job))))


def pairs_of(row):
    return [frozenset((row["net"], other)) for other in row["group"].split()]


def pairs_in(rows):
    return [pair for row in rows for pair in pairs_of(row)]


def expect_once_each(job, pairs, expected):
    """Checks that the list has just the pairs in the set, once each."""
    assert len(pairs) == len(expected) and set(pairs) == expected, (job, len(pairs), set(pairs) ^ expected)


def run_sheet(job, rows, max_group, shorted):
    """Runs just the tests in `rows`, and records their results."""
    with open("results", "w", newline="") as file:
        sheet = csv.DictWriter(file, rows[0].keys())
        sheet.writeheader()
        for row in rows:
            assert 1 <= len(pairs_of(row)) <= max_group, (job, row)
            sheet.writerow({**row, "result": "pass" if shorted.isdisjoint(pairs_of(row)) else "fail"})
    run("record", job, "results")


def run_tests(job, rows, max_group, shorted):
    """Runs the waiting tests in `rows`, and then their halves."""
    while rows:
        run_sheet(job, rows, max_group, shorted)
        rows = waiting_tests(job)


def check_board(job, shapes, clearance, max_group, neighbours, shorted):
    """Checks that just the neighbours are tested, once each, and just the shorts are reported.
    Then repairs them."""
    rows = plan(job, shapes, clearance, max_group)
    expect_once_each(job, pairs_in(rows), neighbours)
    if shorted:
        shutil.copy(job, "early")
        check_early_repair("early", rows, max_group, neighbours, shorted)

    run_tests(job, rows, max_group, shorted)
    lines = run("report", job, exit_code=1 if shorted else 0).splitlines()[:-1]
    reported = [frozenset((line.split()[1], line.split()[3])) for line in lines]
    expect_once_each(job, reported, shorted)
    if shorted:
        check_repair(job, max_group, neighbours, shorted)


def check_repair(job, max_group, neighbours, shorted):
    """Mends every short. Checks that just their nets' pairs are retested, once each."""
    nets = frozenset().union(*shorted)
    expected = {pair for pair in neighbours if pair & nets}
    printed = run("repair", job)
    rows = waiting_tests(job)
    expect_once_each(job, pairs_in(rows), expected)
    assert printed.startswith(f"{job}: repair 1, planned {len(rows):,} test"), printed
    assert f" for {len(expected):,} pair" in printed, printed

    run_tests(job, rows, max_group, set())
    lines = run("report", job, exit_code=4).splitlines()[1:-1]
    assert len(lines) == len(shorted) and all(line.startswith("was short: ") for line in lines), (job, lines)


def check_early_repair(job, rows, max_group, neighbours, shorted):
    """The tester runs the first sheet, `rows`. Before its results are recorded, a repair mends every
    short and makes a new one. Checks that the sheet is still good, and that the new short is found.
    The old shorts that the sheet pinned down stay open, since they were recorded after the repair."""
    nets = frozenset().union(*shorted)
    expected = {pair for pair in neighbours if pair & nets}
    run("repair", job, "--now", *sorted(nets))
    waiting = waiting_tests(job)
    assert waiting[:len(rows)] == rows, job
    expect_once_each(job, pairs_in(waiting[len(rows):]), expected)

    made = {min(expected - shorted or shorted, key=sorted)}
    run_sheet(job, rows, max_group, shorted)
    run_tests(job, waiting_tests(job), max_group, made)
    lines = [line.split() for line in run("report", job, exit_code=1).splitlines()]
    late = {pairs_of(row)[0] for row in rows if len(pairs_of(row)) == 1} & shorted
    reported = [frozenset((line[1], line[3])) for line in lines if line[0] == "short:"]
    expect_once_each(job, reported, made | late)


def check_crashing_index(job, shapes, clearance, max_group, neighbours, crash_after):
    """A net with too many neighbours crashes even a fresh index, so such nets are tested against
    each other. The other pairs have to be just the neighbours."""
    rows = plan(job, shapes, clearance, max_group, crash_after)
    counts = Counter(net for pair in neighbours for net in pair)
    dense = [net for net in counts if counts[net] > crash_after]
    expected = neighbours | set(map(frozenset, combinations(dense, 2)))
    expect_once_each(job, pairs_in(rows), expected)


# The model. A shape is the points within a radius of a convex outline. Two outlines are as far
# apart as the origin is from the hull of their corners' differences, which isn't how the C finds it.

def outline_and_radius(shape):
    kind, _, _, *numbers = shape
    if kind == "round":
        return [numbers[:2]], Fraction(numbers[2], 2)
    if kind == "track":
        return [numbers[:2], numbers[2:4]], Fraction(numbers[4], 2)
    return [(x, y) for x in numbers[0::2] for y in numbers[1::2]], 0


def squared_distance_to_segment(p, q):
    dx, dy = q[0] - p[0], q[1] - p[1]
    t = min(1, max(0, Fraction(-p[0] * dx - p[1] * dy, dx * dx + dy * dy or 1)))
    return (p[0] + t * dx) ** 2 + (p[1] + t * dy) ** 2


def surrounds_origin(p, q, r):
    turns = [a[0] * b[1] - a[1] * b[0] for a, b in ((p, q), (q, r), (r, p))]
    return any(turns) and (min(turns) >= 0 or max(turns) <= 0)


def are_near(s, t, clearance):
    if s[2] != t[2] and "all" not in (s[2], t[2]):
        return False
    (ours, our_radius), (theirs, their_radius) = outline_and_radius(s), outline_and_radius(t)
    points = [(a[0] - b[0], a[1] - b[1]) for a in ours for b in theirs]
    reach = clearance + our_radius + their_radius
    return (any(squared_distance_to_segment(p, q) <= reach ** 2 for p, q in combinations(points * 2, 2))
            or any(surrounds_origin(*corners) for corners in combinations(points, 3)))


def check_random_board(seed):
    rng = random.Random(seed)
    size = rng.choice([6, 20, 100_000_000])  # On a tiny board, many gaps are exactly the clearance.
    shapes = []
    for number in range(20):
        kind, coordinates, widths = rng.choice([("track", 4, 1), ("track", 4, 1), ("round", 2, 1), ("rect", 4, 0)])
        shapes.append((kind, f"N{number % 15}", rng.choice([1, 1, 2, 3, "all"]),
                       *(rng.randint(-size, size) for _ in range(coordinates)),
                       *(rng.randint(0, size // 2) for _ in range(widths))))
    clearance = rng.randint(0, size // 3)
    neighbours = {frozenset((s[1], t[1])) for s, t in combinations(shapes, 2)
                  if s[1] != t[1] and are_near(s, t, clearance)}
    odds = rng.choice([0, 0.1, 0.5])
    shorted = {pair for pair in sorted(neighbours, key=sorted) if rng.random() < odds}
    check_board(f"random{seed}", shapes, clearance, rng.randint(1, 9), neighbours, shorted)
    if seed % 4 == 0:  # Each crash takes a while.
        check_crashing_index(f"crashing{seed}", shapes, clearance, rng.randint(1, 9), neighbours, rng.randint(0, 8))


def check_large_board(side):
    """A square of pads, each near the ones beside it, and near a ground track that runs along its row."""
    shapes, neighbours = [], set()
    for row in range(side):
        shapes.append(("track", "GND", 2, 0, row * 1000 + 400, side * 1000, row * 1000 + 400, 100))
        for column in range(side):
            net = f"R{row}C{column}"
            shapes.append(("round", net, "all", column * 1000, row * 1000, 500))
            neighbours.add(frozenset((net, "GND")))
            if row > 0:
                neighbours.add(frozenset((net, f"R{row - 1}C{column}")))
            if column > 0:
                neighbours.add(frozenset((net, f"R{row}C{column - 1}")))
    shorted = {frozenset(("GND", "R7C9")), frozenset(("R20C20", "R20C21")), frozenset(("R20C20", "R21C20"))}
    check_board("large", shapes, 500, 64, neighbours, shorted)


def check_two_rails(pads):
    """GND and VCC each have many pads of their own, and are near each other. So that pair is only
    in long lists, and nothing makes up for it if a list is cut short."""
    shapes, neighbours = [], set()
    for side, rail in ((-1, "GND"), (1, "VCC")):
        for pad in range(pads):
            # Half of the names sort before the rails' and half after, as their ids then do.
            net = f"{'AZ'[pad % 2]}{rail}{pad}"
            shapes.append(("round", net, 1, pad * 1000, side * 5300, 200))
            neighbours.add(frozenset((net, rail)))
        shapes.append(("track", rail, 1, 0, side * 5000, pads * 1000, side * 5000, 100))
        middle = pads * 500
        shapes.append(("track", rail, 2, middle, side * 5000, middle, side * 100, 100))
    rails = frozenset(("GND", "VCC"))
    check_board(f"rails{pads}", shapes, 200, 7, neighbours | {rails}, {rails})


def check_dense_board(nets):
    """Every net is near every other, so most pairs are far from either end of both their lists."""
    shapes = [("round", f"N{net}", 1, net % 20 * 10, net // 20 * 10, 2) for net in range(nets)]
    neighbours = {frozenset((s[1], t[1])) for s, t in combinations(shapes, 2)}
    check_board("dense", shapes, 1000, 100, neighbours, {frozenset(("N150", "N151"))})


for seed in range(60):
    check_random_board(seed)
check_two_rails(100)
check_two_rails(70_000)
check_dense_board(300)
check_large_board(320)
