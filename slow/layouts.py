#!/usr/bin/env python3
"""Times a budget for drawn layouts of a village of 200 poles, with boards, boards behind boards and
service wires of any length. Each has to take under 30 s, and the town with service wires under a
minute. Run it in an empty folder, with the built program's path in PROGRAM."""
import pathlib
import random
import sys

sys.dont_write_bytecode = True
sys.path.insert(0, str(pathlib.Path(__file__).parent.parent / "test"))
from make_town import make_town
from rewire import add_board, add_service_wires, timed_report

rng = random.Random(1)
for _ in range(10):
    line_count, board_count = rng.choice([2, 4, 8]), rng.randrange(3)
    has_service_wires = rng.random() < 0.7
    make_town("village", 200, 250, 500, line_count)
    if has_service_wires:
        add_service_wires("village", lambda: rng.randint(5, 40))
    if board_count == 2:
        add_board("village", "Far board", rng.randint(1, 50), line_count // 2)
    if board_count >= 1:
        add_board("village", "Board", rng.randint(1, 50))

    shape = f"{line_count=} {board_count=} {has_service_wires=}"
    assert "\nWithin " in timed_report(shape, "village", 30, rng.choice(["224.5", "226"]))

make_town("town")
add_service_wires("town")
timed_report("the town with service wires", "town", 60, "216.2")
