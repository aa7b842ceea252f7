"""What the scripts share: their clock, writing a folder of records, and running the built program."""
import csv
import datetime
import json
import os
import subprocess
from collections import namedtuple

FOLDER = "records"

Run = namedtuple("Run", "exit_code report")


def stamp(week, minutes=0):
    moment = datetime.datetime(2026, 9, 1) + datetime.timedelta(weeks=week, minutes=minutes)
    return moment.strftime("%Y-%m-%d %H:%M")


def write_records(instruments, readings, transfers, losses):
    os.makedirs(FOLDER, exist_ok=True)
    for name, header, rows in [
        ("instruments", "instrument liters percent", instruments),
        ("readings", "vat time liters instrument", readings),
        ("transfers", "transfer time from to sent sent_by received received_by loss loss_uncertainty", transfers),
        ("losses", "vat from to liters uncertainty", losses),
    ]:
        with open(f"{FOLDER}/{name}.csv", "w", newline="") as file:
            csv.writer(file).writerows([header.split()] + rows)


def run_program(*options):
    """Runs $PROGRAM on the records that were written last, and reads its JSON."""
    process = subprocess.run([os.environ["PROGRAM"], "--json", *options, FOLDER], stdout=subprocess.PIPE)
    return Run(process.returncode, json.loads(process.stdout))
