#!/usr/bin/env python3
"""Runs the built program, $PROGRAM, with --instruments, on simulated seasons whose faults are known."""
import random
import time

from harness import run_program, stamp, write_records


def simulate(seed, vat_count, offsets={}, slip_count=0, leak_count=0, week_count=13, is_racking=False):
    """Every vat has its own gauge and is read weekly. Each transfer is metered by one of two meters.

    In racking, half of the transfers empty a vat, and one gauge reads every vat.
    """
    rng = random.Random(seed)

    def measure(liters, instrument, uncertainty):
        return [round(max(0, rng.gauss(liters * (1 + offsets.get(instrument, 0) / 100), uncertainty)), 1), instrument]

    levels = {f"V{n}": rng.uniform(5000, 50000) for n in range(vat_count)}
    leaks = {vat: rng.uniform(20, 60) for vat in rng.sample(list(levels), leak_count)}
    readings, transfers, losses = [], [], []
    for week in range(week_count + 1):
        readings += [[vat, stamp(week), *measure(level, "gauge V0" if is_racking else f"gauge {vat}", 10)] for vat, level in levels.items()]
        if week == week_count:
            break
        for minute in range(1, vat_count // 2 + 1):
            source = rng.choice([vat for vat in levels if levels[vat] > 4000])
            target = rng.choice([vat for vat in levels if vat != source])
            sent = levels[source] * (1 if is_racking and minute % 2 else rng.uniform(0.2, 0.7))
            received = sent - rng.gauss(5, 1)
            levels[source] -= sent
            levels[target] += received
            meter = rng.choice(["meter", "hose"])
            transfers.append([f"T{len(transfers)}", stamp(week, minute), source, target,
                              *measure(sent, meter, 1 + sent / 500), *measure(received, meter, 1 + received / 500), 5, 1])
        for vat in levels:
            if levels[vat] > 50:
                levels[vat] -= rng.gauss(6, 2) + leaks.get(vat, 0)
                losses.append([vat, stamp(week), stamp(week + 1), 6, 2])

    for row, column in rng.sample([(row, 2) for row in readings] + [(row, 4) for row in transfers], slip_count):
        row[column] = round(rng.choice([row[column] * 10, row[column] + rng.uniform(200, 2000)]), 1)

    gauges = [[f"gauge {vat}", 10, ""] for vat in levels]
    write_records(gauges + [["meter", 1, 0.2], ["hose", 1, 0.2]], readings, transfers, losses)


def found_off():
    run = run_program("--instruments")
    off = {each["instrument"]: each for each in run.report["instruments"] if each["verdict"] == "off"}
    assert run.exit_code == (1 if off else 0)
    return off


def expect_found(offsets, tolerance):
    off = found_off()
    assert off.keys() == offsets.keys(), (off, offsets)
    for name, each in off.items():
        assert abs(each["percent"] - offsets[name]) <= tolerance and not each["rivals"], each


# The quarters in which a meter used to go unblamed.
for percent in [1, 0.5]:
    simulate(1, 30, {"meter": percent})
    expect_found({"meter": percent}, 0.05)

# At 1 in 100, more than 12 of 500 would happen by chance once in 500 tries.
for is_racking in [False, True]:
    alarms = 0
    for seed in range(500):
        simulate(seed, 10, is_racking=is_racking)
        alarms += bool(found_off())
    print(f"{alarms} of 500 sound quarters had an instrument that was off")
    assert alarms <= 12

# With so many readings of empty vats, their never being negative would look like a percentage.
simulate(1, 200, is_racking=True)
expect_found({}, 0)

# A meter in gallons, and three times as rough as it's said to be, mustn't keep the search going.
simulate(1, 60, {"meter": -73.6, "gauge V1": 2})
off = found_off()
assert "gauge V1" in off and "meter" not in off, off

offsets = {"meter": 0.5, "gauge V3": -2, "gauge V50": 4, "gauge V120": 1.5}
simulate(1, 200, offsets, slip_count=17, leak_count=3)
started = time.monotonic()
expect_found(offsets, 0.25)
print(f"a quarter with 200 vats and 20 mistakes took {time.monotonic() - started:.1f} s")
