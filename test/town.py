#!/usr/bin/env python3
"""Runs the built program on the town that it's tuned for. The report has to be the one that it gave
before it was tuned, when it multiplied out every pole's drop in every hour, apart from the two
warnings. So does the report with a column of blank wishes."""
import hashlib
import os
import pathlib
import subprocess
import sys
import time

sys.dont_write_bytecode = True
from make_town import make_town

EXPECTED = "4c7e25c7435d085e6e4905d381dea6b189ce671eebb6f9bd100414a5bf0ba0cf"
WARNING = b'Each "at worst" leaves out later connections, which may lower it as far as the minimum.\n'

make_town("town")
started = time.monotonic()
command = [os.environ["PROGRAM"], "town", "--min-volts", "216.2"]
report = subprocess.run(command, check=True, capture_output=True).stdout
print(f"planned in {time.monotonic() - started:.3f} s")

assert b"Approved 1,974 of 4,000 applicants.\n" + WARNING in report
assert b"It would admit 47 more.\n" + WARNING in report
assert hashlib.sha256(report.replace(WARNING, b"", 2)).hexdigest() == EXPECTED

waiting = pathlib.Path("town/waiting.csv")
waiting.write_text("wanted_phase" + "".join(f",{row}\n" for row in waiting.read_text().splitlines()))
assert subprocess.run(command, check=True, capture_output=True).stdout == report
