"""Reads and changes the files in a village's folder, and times a budget for it."""
import csv
import os
import pathlib
import subprocess
import time

from make_village import write


def read(folder, name):
    with open(f"{folder}/{name}", newline="") as file:
        return list(csv.reader(file))


def change(folder, name, new_rows, new_columns=()):
    heading, *rows = read(folder, name)
    write(pathlib.Path(folder), name, [*heading, *new_columns], new_rows(rows))


def add_board(folder, board="Board", metres=1, line_count=None):
    """Feeds the first few lines, or all of them, by one wire from the plant."""

    def through_board(wires):
        for wire in [wire for wire in wires if wire[0] == "plant"][:line_count]:
            wire[0] = board
        return [*wires, ("plant", board, metres, "ABC 240")]

    change(folder, "wires.csv", through_board)


def add_service_wires(folder, metres=lambda: 20):
    """Gives everyone a thin wire of their own from their pole."""
    added = []

    def at_home(people):
        added.extend((pole, name, metres(), "Service") for name, pole, *_ in people)
        return [(name, name, *rest) for name, _, *rest in people]

    change(folder, "customers.csv", at_home)
    change(folder, "waiting.csv", at_home)
    change(folder, "wires.csv", lambda wires: wires + added)
    change(folder, "cables.csv", lambda cables: [*cables, ("Service", "3.08", 900)])


def remove_forks(folder):
    """Strings each line's poles in one chain, in the order of wires.csv."""

    def chained(wires):
        for earlier, wire in zip(wires, wires[1:]):
            if wire[0] != "plant":
                wire[0] = earlier[1]
        return wires

    change(folder, "wires.csv", chained)


def timed_report(shape, folder, seconds, min_volts, plant_volts="230"):
    """Returns the report for 20,000,000 naira, and fails if it takes longer than `seconds`."""
    started = time.monotonic()
    command = [os.environ["PROGRAM"], folder, "--min-volts", min_volts, "--budget", "20000000"]
    command += ["--plant-volts", plant_volts]
    done = subprocess.run(command, check=True, capture_output=True, text=True, timeout=seconds)
    print(f"{shape}: planned in {time.monotonic() - started:.1f} s", flush=True)
    return done.stdout
