#!/usr/bin/env python3
"""Runs the built program on a village with a year of hourly loads, and checks what it prints
against a walk along the wires that's written here, from the CSV files alone. With --wishes, most of
the applicants want a phase."""
import copy
import os
import re
import subprocess
import sys
import time
from decimal import Decimal
from itertools import cycle
from operator import add

sys.dont_write_bytecode = True
from make_village import make_village
from rewire import change, read

PLANT, MINIMUM = Decimal("230"), Decimal("216.2")
ALLOWED = int((PLANT - MINIMUM) * 10**9)
BUDGET = 5_000_000
DIP = r"(.+) (?:has|would have) ([\d.]+) V at (.+)\."


class Village:
    """What a folder's files say. Only `wires`, `phases` and `flows` change after they're read."""

    def __init__(self, folder):
        cables, wires, customers, waiting = (
            read(folder, f"{name}.csv")[1:] for name in ["cables", "wires", "customers", "waiting"]
        )
        self.microohms_per_metre = {name: int(Decimal(ohms) * 1000) for name, ohms, _ in cables}
        self.naira_per_metre = {name: int(naira) for name, _, naira in cables}
        self.poles = {name: pole for name, pole, *_ in customers + waiting}
        self.waiting = [name for name, *_ in waiting]
        self.wishes = {name: wish[0] for name, _, _, *wish in waiting if wish}

        (_, *self.labels), *columns = zip(*read(folder, "loads.csv"))
        self.hours = {label: hour for hour, label in enumerate(self.labels)}
        tenths = int(MINIMUM * 10)
        self.currents = {
            name: [-(-int(w) * 10_000 // tenths) for w in watts] for name, *watts in columns
        }

        self.nothing = [0] * len(self.hours)
        self.wires = {to: (source, int(metres), cable) for source, to, metres, cable in wires}
        self.phases = {}
        self.flows = {(wire, phase): self.nothing for wire in self.wires for phase in "ABC"}
        for name, _, phase, _ in customers:
            self.connect(name, phase)

    def copy(self):
        other = copy.copy(self)
        other.wires, other.phases, other.flows = map(dict, [self.wires, self.phases, self.flows])
        return other

    def microohms(self, wire):
        _, metres, cable = self.wires[wire]
        return 2 * metres * self.microohms_per_metre[cable]

    def route(self, name):
        """Yields each wire between a customer and the plant, with its resistance."""
        pole = self.poles[name]
        while pole != "plant":
            yield pole, self.microohms(pole)
            pole = self.wires[pole][0]

    def in_common(self, name, other):
        """Returns the resistance of the wires that two customers share."""
        theirs = dict(self.route(other))
        return sum(r for wire, r in self.route(name) if wire in theirs)

    def connect(self, name, phase):
        self.phases[name] = phase
        for wire, _ in self.route(name):
            self.flows[wire, phase] = list(map(add, self.flows[wire, phase], self.currents[name]))

    def restring(self, wire, cable):
        source, metres, _ = self.wires[wire]
        self.wires[wire] = (source, metres, cable)

    def all_drops(self):
        """Returns each customer's drop in each hour. The file lists a wire after its feeder."""
        drops = {("plant", phase): self.nothing for phase in "ABC"}
        for (wire, phase), flow in self.flows.items():
            source, microohms = self.wires[wire][0], self.microohms(wire)
            drops[wire, phase] = [d + microohms * i for d, i in zip(drops[source, phase], flow)]
        return {name: drops[self.poles[name], phase] for name, phase in self.phases.items()}

    def would_harm(self, applicant, phase):
        """Says whether the applicant would be too low on a phase, or lower someone who then is."""
        for name in [applicant, *(name for name in self.phases if self.phases[name] == phase)]:
            common = self.in_common(name, applicant)
            if not common:
                continue
            drops = added = [common * i for i in self.currents[applicant]]
            for wire, r in self.route(name):
                drops = [d + r * i for d, i in zip(drops, self.flows[wire, phase])]
            if any(d > ALLOWED and (more or name == applicant) for d, more in zip(drops, added)):
                return True
        return False

    def worst_in_words(self, drops):
        """Words the lowest voltage of a year's drops, and the first hour that has it."""
        worst = max(drops)
        volts = PLANT - Decimal(-(-worst // 10**7)) / 100
        return f"{volts:.2f} V at {self.labels[drops.index(worst)]}"


def checked_drop(village, text, applicant, phase):
    """Checks a printed voltage, and returns the exact drop behind it."""
    name, volts, label = re.fullmatch(DIP, text).groups()
    hour = village.hours[label]
    added = village.in_common(name, applicant) * village.currents[applicant][hour]
    drop = added + sum(r * village.flows[wire, phase][hour] for wire, r in village.route(name))
    assert name == applicant or (village.phases[name] == phase and added > 0), text
    assert 0 <= (PLANT - Decimal(volts)) * 10**9 - drop < 10**7, text
    return drop


def follow(village, section):
    """Makes a section's connections, checks it, and returns its places on the waiting list."""
    before, places = village.all_drops(), []
    for place, name, verdict in re.findall(r"^  (\d+)\. (.+?): (.+(?:\n {7}.+)*)", section, re.M):
        places.append(int(place))
        assert village.waiting[int(place) - 1] == name and name not in village.phases
        if approval := re.fullmatch(r"phase (.)(, as wanted)?\. At worst, (.+)", verdict):
            phase, as_wanted, dip = approval.groups()
            wish = village.wishes.get(name)
            assert checked_drop(village, dip, name, phase) <= ALLOWED
            assert bool(as_wanted) == (wish == phase)
            if wish and not as_wanted:
                assert village.would_harm(name, wish), f"{name}'s wish could have been met"
            village.connect(name, phase)
        else:
            reasons = re.findall(r"On (.), (.+)", verdict)
            assert [phase for phase, _ in reasons] == list("ABC")
            for phase, text in reasons:
                assert checked_drop(village, text, name, phase) > ALLOWED

    for name, drops in village.all_drops().items():
        for drop, earlier in zip(drops, before.get(name, village.nothing)):
            assert drop <= ALLOWED or drop == earlier, f"{name} was pushed too low"
    return places


def check_already_low(village, section):
    """Returns the names of those who are too low."""
    too_low = {name: drops for name, drops in village.all_drops().items() if max(drops) > ALLOWED}
    lines = [f"  {name} has {village.worst_in_words(drops)}" for name, drops in too_low.items()]
    assert lines and section.splitlines()[1:] == lines
    return list(too_low)


def check_decisions(village, section):
    """Leaves the approved connected."""
    assert follow(village, section) == list(range(1, len(village.waiting) + 1))
    approved = [name for name in village.waiting if name in village.phases]
    assert 0 < len(approved) < len(village.waiting)
    assert section.startswith(f"Approved {len(approved)} of ")

    wishes = village.wishes
    unmet = [name for name in approved if wishes.get(name) and wishes[name] != village.phases[name]]
    assert bool(wishes) == bool(unmet) == ("as wanted" in section)


def check_upgrade(village, section):
    """Carries out the upgrade, and returns how many it admits."""
    source, to, cable = re.search(r"restring (.+) to (.+) \(.+ with (.+) in place", section).groups()
    assert village.wires[to][0] == source
    village.restring(to, cable)
    connected_count = len(village.phases)
    places = follow(village, section)
    assert places and places == sorted(places) and f"admit {len(places)} more" in section
    assert len(village.phases) == connected_count + len(places)
    return len(places)


def restring_listed(village, section):
    """Restrings a list's wires, and returns the lines that the report should have for them."""
    listed = dict(re.findall(r"^  .+ to (.+) \(\d+ m\): (.+) in place", section, re.M))
    lines, length, price = [], 0, 0
    for to, (source, metres, old) in village.wires.items():
        if new := listed.get(to):
            assert village.microohms_per_metre[new] < village.microohms_per_metre[old]
            village.restring(to, new)
            naira = metres * village.naira_per_metre[new]
            lines.append(f"  {source} to {to} ({metres} m): {new} in place of {old}, {naira:,} naira.")
            length, price = length + metres, price + naira
    assert len(lines) > 1 and price <= BUDGET
    total = f"restring {len(lines)} wires ({length:,} m), for {price:,} naira."
    return [f"Within {BUDGET:,} naira: {total}", *lines]


def check_list(village, section, were_low):
    """Carries out a budget's list, and returns how many it helps."""
    wire_lines = restring_listed(village, section)
    places = follow(village, section)
    assert places == sorted(places)

    drops = village.all_drops()
    lifted = [name for name in were_low if max(drops[name]) <= ALLOWED]
    low_lines = [
        f"  {name} would have {village.worst_in_words(drops[name])}"
        + ("." if name in lifted else ", still too low.")
        for name in were_low
    ]
    assert lifted and section.splitlines()[: -len(places)] == [
        *wire_lines,
        f"It would lift {len(lifted)} of {len(were_low)} to the minimum.",
        *low_lines,
        f"It would admit {len(places)} more.",
        'Each "at worst" leaves out later connections, which may lower it as far as the minimum.',
    ]
    return len(lifted) + len(places)


def add_wishes(folder):
    def with_wishes(rows):
        return [[*row, wish] for row, wish in zip(rows, cycle(["A", "B", "A", "C", ""]))]

    change(folder, "waiting.csv", with_wishes, ["wanted_phase"])


def report_sections(folder, *options):
    started = time.monotonic()
    command = [os.environ["PROGRAM"], folder, "--min-volts", str(MINIMUM), *options]
    report = subprocess.run(command, check=True, capture_output=True, text=True).stdout
    print(f"planned in {time.monotonic() - started:.2f} s")
    return report.split("\n\n")


def main(has_wishes):
    make_village("village", 180, 200, 400)
    if has_wishes:
        add_wishes("village")
    village = Village("village")
    assert bool(village.wishes) == has_wishes

    heading, already_low, decisions, upgrade = report_sections("village")
    were_low = check_already_low(village, already_low)
    check_decisions(village, decisions)
    admitted_count = check_upgrade(village.copy(), upgrade)

    # With a budget, the list starts from the same decisions.
    *start, restringing = report_sections("village", "--budget", str(BUDGET))
    assert start == [heading, already_low, decisions]
    assert check_list(village.copy(), restringing, were_low) > admitted_count


main("--wishes" in sys.argv)
