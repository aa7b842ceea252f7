#!/usr/bin/env python3
"""Runs the built program, $PROGRAM, on simulated racking in which empty vats are left unread.

It tries 1000 fortnights with one slip each, and then a quarter with 200 vats and 20 slips, first
in full and then with most of its other figures left blank.
"""
import random
import time

from harness import run_program, stamp, write_records


def simulate(rng, vat_count, week_count):
    """A third of the vats start empty. Most transfers empty a vat, and half are metered at both ends."""
    def gauge(liters):
        return [round(max(0, rng.gauss(liters, 10)), 1), "gauge"]

    def meter(liters):
        return [round(rng.gauss(liters, 1 + liters / 500), 1), "meter"]

    levels = {f"V{n}": 0 if n % 3 == 2 else rng.uniform(2000, 9000) for n in range(vat_count)}
    readings = [[vat, stamp(0), *gauge(level)] for vat, level in levels.items()]
    transfers = []
    for week in range(week_count):
        for minute in range(1, vat_count // 2 + 1):
            source = rng.choice([vat for vat in levels if levels[vat] > 300])
            target = rng.choice([vat for vat in levels if vat != source])
            sent = levels[source] * rng.choice([1, 1, rng.uniform(0.2, 0.8)])
            received = sent - rng.gauss(5, 3)
            levels[source] -= sent
            levels[target] += received
            transfers.append([f"T{len(transfers)}", stamp(week, minute), source, target,
                              *meter(sent), *rng.choice([meter(received), ["", ""]]), 5, 3])
        readings += [[vat, stamp(week + 1), *gauge(level)] for vat, level in levels.items() if level > 0]
    return readings, transfers


def add_slips(rng, readings, transfers, count):
    """Returns the name, row and column of each figure that was changed."""
    figures = [(f"{row[0]} at {row[1]}", row, 2) for row in readings]
    figures += [(f"{row[0]} leaving {row[2]}", row, 4) for row in transfers]
    figures += [(f"{row[0]} reaching {row[3]}", row, 6) for row in transfers if row[7]]
    slips = rng.sample(figures, count)
    for _, row, column in slips:
        row[column] = round(abs(row[column] + rng.choice([-1, 1]) * rng.uniform(200, 3000)), 1)
    return slips


def disagreements(readings, transfers):
    """Returns the names in each one."""
    write_records([["gauge", 10, ""], ["meter", 1, 0.2]], readings, transfers, [])
    groups = run_program().report["disagreements"]
    for group in groups:
        assert all(each["implied"] >= 0 or each["quantity"].startswith("loss") for each in group), group
    return [{each["quantity"] for each in group} for group in groups]


for seed in range(1000):
    rng = random.Random(seed)
    readings, transfers = simulate(rng, 6, 2)
    [(name, row, column)] = add_slips(rng, readings, transfers, 1)
    groups = disagreements(readings, transfers)
    if len(groups) > 1:
        # That's only right if chance has made a second one, which stays when the slip is left blank.
        row[column] = ""
        assert disagreements(readings, transfers), (seed, name, groups)

rng = random.Random(1)
readings, transfers = simulate(rng, 200, 13)
changed = add_slips(rng, readings, transfers, 20)
slips = {name for name, _, _ in changed}
started = time.monotonic()
groups = disagreements(readings, transfers)
print(f"{len(readings)} readings and {len(transfers)} transfers took {time.monotonic() - started:.1f} s")
assert sorted(sorted(group & slips) for group in groups) == sorted([name] for name in slips), (groups, slips)

kept = [row for _, row, _ in changed]
for row in readings:
    if row not in kept and rng.random() < 0.4:
        row[2] = ""
for row in transfers:
    if row not in kept and rng.random() < 0.8:
        row[4] = row[6] = ""
started = time.monotonic()
groups = disagreements(readings, transfers)
print(f"with most left blank, {len(groups)} disagreements took {time.monotonic() - started:.1f} s")
assert groups and all(group & slips for group in groups), (groups, slips)
