#!/usr/bin/env python3
"""Runs the built program on a village with a year of hourly loads, and checks what it prints
against a walk along the wires that's written here, from the CSV files alone. With --wishes, most of
the applicants want a phase."""
import csv
import os
import pathlib
import re
import subprocess
import sys
import time
from decimal import Decimal
from operator import add

sys.dont_write_bytecode = True
from make_village import make_village, write

PLANT, MINIMUM = Decimal("230"), Decimal("216.2")
ALLOWED = int((PLANT - MINIMUM) * 10**9)
DIP = r"(.+) (?:has|would have) ([\d.]+) V at (.+)\."


def read(name):
    with open(f"village/{name}.csv", newline="") as file:
        return list(csv.reader(file))


make_village("village", 180, 200, 400)
wishes, unmet = {}, set()
if "--wishes" in sys.argv:
    heading, *rows = read("waiting")
    wishes = {name: ["A", "B", "A", "C", ""][place % 5] for place, (name, *_) in enumerate(rows)}
    rows = [[*row, wishes[row[0]]] for row in rows]
    write(pathlib.Path("village"), "waiting.csv", [*heading, "wanted_phase"], rows)

started = time.monotonic()
command = [os.environ["PROGRAM"], "village", "--min-volts", str(MINIMUM)]
report = subprocess.run(command, check=True, capture_output=True, text=True).stdout
print(f"planned in {time.monotonic() - started:.2f} s")

cables = {name: int(Decimal(ohms) * 1000) for name, ohms, _ in read("cables")[1:]}
wires = {to: (source, int(metres), cable) for source, to, metres, cable in read("wires")[1:]}
(_, *labels), *columns = zip(*read("loads"))
hours = {label: hour for hour, label in enumerate(labels)}
tenths = int(MINIMUM * 10)
currents = {name: [-(-int(w) * 10_000 // tenths) for w in watts] for name, *watts in columns}
customers, waiting = read("customers")[1:], read("waiting")[1:]
poles = {name: pole for name, pole, *_ in customers + waiting}

nothing = [0] * len(hours)
flows = {(wire, phase): nothing for wire in wires for phase in "ABC"}
phases = {}


def route(name):
    """Yields each wire between a customer and the plant, with its resistance."""
    pole = poles[name]
    while pole != "plant":
        source, metres, cable = wires[pole]
        yield pole, 2 * metres * cables[cable]
        pole = source


def connect(name, phase):
    phases[name] = phase
    for wire, _ in route(name):
        flows[wire, phase] = list(map(add, flows[wire, phase], currents[name]))


def all_drops():
    """Returns each customer's drop in each hour. The file lists a wire after the one feeding it."""
    drops = {("plant", phase): nothing for phase in "ABC"}
    for (wire, phase), flow in flows.items():
        source, metres, cable = wires[wire]
        microohms = 2 * metres * cables[cable]
        drops[wire, phase] = [d + microohms * i for d, i in zip(drops[source, phase], flow)]
    return {name: drops[poles[name], phase] for name, phase in phases.items()}


def checked_drop(text, applicant, phase):
    """Checks a printed voltage, and returns the exact drop behind it."""
    name, volts, label = re.fullmatch(DIP, text).groups()
    hour, shared = hours[label], dict(route(applicant))
    added = sum(r for wire, r in route(name) if wire in shared) * currents[applicant][hour]
    drop = added + sum(r * flows[wire, phase][hour] for wire, r in route(name))
    assert name == applicant or (phases[name] == phase and added > 0), text
    assert 0 <= (PLANT - Decimal(volts)) * 10**9 - drop < 10**7, text
    return drop


def would_harm(applicant, phase):
    """Says whether the applicant would be too low on a phase, or lower someone who then is."""
    shared = dict(route(applicant))
    for name in [applicant, *(name for name in phases if phases[name] == phase)]:
        common = sum(r for wire, r in route(name) if wire in shared)
        if not common:
            continue
        drops = added = [common * i for i in currents[applicant]]
        for wire, r in route(name):
            drops = [d + r * i for d, i in zip(drops, flows[wire, phase])]
        if any(d > ALLOWED and (more or name == applicant) for d, more in zip(drops, added)):
            return True
    return False


def follow(section):
    """Makes a section's connections, checks it, and returns its places on the waiting list."""
    before, places = all_drops(), []
    for place, name, verdict in re.findall(r"^  (\d+)\. (.+?): (.+(?:\n {7}.+)*)", section, re.M):
        places.append(int(place))
        assert waiting[int(place) - 1][0] == name and name not in phases
        if approval := re.fullmatch(r"phase (.)(, as wanted)?\. At worst, (.+)", verdict):
            phase, as_wanted, dip = approval.groups()
            assert checked_drop(dip, name, phase) <= ALLOWED
            assert bool(as_wanted) == (wishes.get(name) == phase)
            if wishes.get(name) and not as_wanted:
                assert would_harm(name, wishes[name]), f"{name}'s wish could have been met"
                unmet.add(name)
            connect(name, phase)
        else:
            reasons = re.findall(r"On (.), (.+)", verdict)
            assert [phase for phase, _ in reasons] == list("ABC")
            assert all(checked_drop(text, name, phase) > ALLOWED for phase, text in reasons)

    for name, drops in all_drops().items():
        for drop, earlier in zip(drops, before.get(name, nothing)):
            assert drop <= ALLOWED or drop == earlier, f"{name} was pushed too low"
    return places


for name, _, phase, _ in customers:
    connect(name, phase)

_, already_low, decisions, upgrade = report.split("\n\n")
too_low = [
    f"  {name} has {PLANT - Decimal(-(-worst // 10**7)) / 100:.2f} V at {labels[drops.index(worst)]}"
    for name, drops in all_drops().items()
    if (worst := max(drops)) > ALLOWED
]
assert too_low and already_low.splitlines()[1:] == too_low

assert follow(decisions) == list(range(1, len(waiting) + 1))
approved = len(phases) - len(customers)
assert 0 < approved < len(waiting) and decisions.startswith(f"Approved {approved} of ")
assert bool(wishes) == bool(unmet) == ("as wanted" in decisions)

decided = dict(wires), dict(flows), dict(phases)
source, to, cable = re.search(r"restring (.+) to (.+) \(.+ with (.+) in place", upgrade).groups()
assert wires[to][0] == source
wires[to] = (source, wires[to][1], cable)
admitted = follow(upgrade)
assert admitted and admitted == sorted(admitted) and f"admit {len(admitted)} more" in upgrade
assert len(phases) == len(customers) + approved + len(admitted)

# With a budget, the list starts from the same decisions.
BUDGET = 5_000_000
wires, flows, phases = decided
command += ["--budget", str(BUDGET)]
within = subprocess.run(command, check=True, capture_output=True, text=True).stdout
start, restringing = within.rsplit("\n\n", 1)
assert report == f"{start}\n\n{upgrade}"

prices = {name: int(naira) for name, _, naira in read("cables")[1:]}
listed = dict(re.findall(r"^  .+ to (.+) \(\d+ m\): (.+) in place", restringing, re.M))
lines, length, price = [], 0, 0
for to, (source, metres, old) in wires.items():
    if new := listed.get(to):
        assert cables[new] < cables[old]
        wires[to], naira = (source, metres, new), metres * prices[new]
        lines.append(f"  {source} to {to} ({metres} m): {new} in place of {old}, {naira:,} naira.")
        length, price = length + metres, price + naira
assert len(lines) > 1 and price <= BUDGET
total = f"Within {BUDGET:,} naira: restring {len(lines)} wires ({length:,} m), for {price:,} naira."

places = follow(restringing)
assert places == sorted(places)
were_low, lifted, final = [], 0, all_drops()
for name in re.findall(r"^  (.+) has ", already_low, re.M):
    worst = max(final[name])
    lifted += worst <= ALLOWED
    volts, label = PLANT - Decimal(-(-worst // 10**7)) / 100, labels[final[name].index(worst)]
    ending = "." if worst <= ALLOWED else ", still too low."
    were_low.append(f"  {name} would have {volts:.2f} V at {label}{ending}")

assert lifted and lifted + len(places) > len(admitted)
assert restringing.splitlines()[: -len(places)] == [
    total,
    *lines,
    f"It would lift {lifted} of {len(too_low)} to the minimum.",
    *were_low,
    f"It would admit {len(places)} more.",
    'Each "at worst" leaves out later connections, which may lower it as far as the minimum.',
]
