#!/usr/bin/env python3
"""Runs the built program, $PROGRAM, on a simulated season whose true volumes are known.

Usage: season.py [VATS WEEKS FAULTS [SEED]]
"""
import random
import sys
import time

from harness import run_program, stamp, write_records

vat_count, week_count, fault_count, seed = [int(a) for a in sys.argv[1:]] + [200, 13, 20, 1][len(sys.argv) - 1:]
rng = random.Random(seed)
GAUGE, METER = 10, 3


def measure(liters, uncertainty):
    return round(max(0, rng.gauss(liters, uncertainty)), 1)


def simulate():
    """Every vat is read weekly, and there's a transfer for every second vat each week."""
    levels = {f"V{n}": rng.choice([0, rng.uniform(5000, 50000)]) for n in range(vat_count)}
    readings, transfers, losses, truth = [], [], [], {}
    for week in range(week_count + 1):
        for vat, level in levels.items():
            truth[f"{vat} at {stamp(week)}"] = level
            readings.append([vat, stamp(week), measure(level, GAUGE), "gauge"])
        if week == week_count:
            return readings, transfers, losses, truth
        for minute in range(1, vat_count // 2 + 1):
            source = rng.choice([vat for vat in levels if levels[vat] > 500])
            target = rng.choice([vat for vat in levels if vat != source])
            sent = levels[source] * rng.choice([1, rng.uniform(0.2, 0.8)])
            received = sent - rng.gauss(5, 1)
            levels[source] -= sent
            levels[target] += received
            transfers.append([f"T{len(transfers)}", stamp(week, minute), source, target,
                              measure(sent, METER), "meter", measure(received, METER), "meter", 5, 1])
        for vat in levels:
            if levels[vat] > 50:
                levels[vat] -= rng.gauss(6, 2)
                losses.append([vat, stamp(week), stamp(week + 1), 6, 2])


readings, transfers, losses, truth = simulate()
faults = set()
for row in rng.sample(readings, fault_count // 2):
    row[2] = round(row[2] + rng.uniform(200, 2000), 1)
    faults.add(f"{row[0]} at {row[1]}")
for row in rng.sample(transfers, fault_count // 2):
    row[4] = round(row[4] + rng.uniform(200, 2000), 1)
    faults.add(f"{row[0]} leaving {row[2]}")

write_records([["gauge", GAUGE, ""], ["meter", METER, ""]], readings, transfers, losses)
started = time.monotonic()
exit_code, report = run_program("--stock")
print(f"{len(readings)} readings and {len(transfers)} transfers took {time.monotonic() - started:.1f} s")
quantities = {quantity["name"]: quantity for quantity in report["quantities"]}

assert len(report["balances"]) == vat_count * week_count + len(transfers)
for b in report["balances"]:
    assert b["opening"] + b["inflow"] - b["outflow"] - b["loss"] - b["unexplained"] == b["closing"], b
    assert min(b["opening"], b["inflow"], b["outflow"], b["closing"]) >= 0, b
    if b["of"]["kind"] == "vat":
        assert b["opening"] == quantities[f"{b['of']['name']} at {b['of']['from']}"]["reconciled"], b
        assert b["closing"] == quantities[f"{b['of']['name']} at {b['of']['to']}"]["reconciled"], b

# The stock account adds up each vat's weeks, and then the vats.
SUMMED = ["inflow", "outflow", "loss", "unexplained"]
lines = []
for vat in dict.fromkeys(row[0] for row in readings):
    weeks = [b for b in report["balances"] if b["of"]["kind"] == "vat" and b["of"]["name"] == vat]
    lines.append({"vat": vat, "from": stamp(0), "to": stamp(week_count),
                  "opening": weeks[0]["opening"], "closing": weeks[-1]["closing"],
                  **{column: sum(b[column] for b in weeks) for column in SUMMED},
                  "in_doubt": any(b["in_doubt"] for b in weeks)})
all_vats = {column: sum(line[column] for line in lines) for column in ["opening", *SUMMED, "closing"]}
all_vats["in_doubt"] = any(line["in_doubt"] for line in lines)
assert report["stock"] == {"vats": lines, "all_vats": all_vats}

for vat, when, liters, _ in readings:
    assert quantities[f"{vat} at {when}"]["measurements"][0]["recorded"] == liters

# Every fault is named, and nothing is raised that isn't a fault.
groups = [{suspect["quantity"] for suspect in group} for group in report["disagreements"]]
assert faults <= set().union(*groups), faults.difference(*groups)
assert all(group & faults for group in groups), [group for group in groups if not group & faults]
assert exit_code == 1

# Away from the suspects, the reconciled levels are nearer to the truth than the gauges were.
sound = [(quantities[name], level) for name, level in truth.items() if not any(name in g for g in groups)]
before = sum((quantity["measurements"][0]["recorded"] - level) ** 2 for quantity, level in sound)
after = sum((quantity["reconciled"] - level) ** 2 for quantity, level in sound)
assert after < before / 2, (before, after)
