# Room on the Village Grid

`room` decides which applicants a solar minigrid can connect, and on which phase, and finds the cable upgrade that would admit more of them, or a list of wires to restring within a budget. It builds a table of shared wire resistance, and multiplies it by a year of hourly loads with SIMD.

    stet build -o tmp/room
    tmp/room example --min-volts 216.2

`--min-volts` is the lowest voltage that a customer may get, and `--plant-volts` is 230 unless you give it. Here is part of what that prints. All of it is in example/report.txt.

    Approved 4 of 6 applicants.
    Each "at worst" leaves out later connections, which may lower it as far as the minimum.
      1. Nwosu home: phase A. At worst, Nwosu home has 220.83 V at 19:00.
      2. Cassava mill: refused.
           On A, Musa home would have 216.03 V at 11:00.
           On B, Eze home would have 215.53 V at 11:00.
           On C, Danjuma home would have 215.53 V at 11:00.
      ...
    Best upgrade: restring Church to Riverside (240 m) with ABC 50 in place of ABC 16, for 1,296,000 naira.
    It would admit 2 more.
    Each "at worst" leaves out later connections, which may lower it as far as the minimum.

**"At worst" isn't a promise.** It's the worst just after that connection, and leaves out later ones, which may lower it as far as the minimum. The report says so wherever it approves or admits two or more.

It exits with 0 for a plan, even one with refusals, 1 for a mistake in a file, 2 for a bad option or a file that can't be read, and 3 if the output was lost. A closed pipe ends it quietly with 141.

## With a budget
`--budget NAIRA` takes a whole number from 0 to 1000000000000. A list of wires then replaces the one-wire upgrade:

    Within 500,000 naira: restring 3 wires (250 m), for 500,000 naira.
      Bridge to Church (100 m): Medium in place of Thin, 200,000 naira.
      ...
    It would lift 1 of 2 to the minimum.
      Farm freezer would have 170.00 V at 12:00, still too low.
      Church home would have 201.00 V at 19:00.
    It would admit 1 more.
      1. Mill: phase A. At worst, Mill has 200.00 V at 12:00.

Every approval stands, and the refused are considered again in waiting order. The list grows by one stretch of wires at a time, taking the one that adds the least price for each person admitted or lifted. A single stretch is given instead if it helps more, or as many for less. Last, any wire without which just the same people are helped is left out, dearest first, and that money isn't spent. NOTES.md has the exact rules. Not every list is tried, so **a better list may exist.**

## The files
The folder has five CSV files, each with a heading row.

| File | Columns | |
|-|-|-|
| cables.csv | `cable,ohms_per_km,naira_per_metre` | The cables in use, and those that you could buy. Give one conductor's resistance, to at most three decimals. |
| wires.csv | `from,to,metres,cable` | Each wire, away from the pole called `plant`, in whole metres. They can be in any order, but can't form a ring. |
| loads.csv | `hour`, and a column for each load | A label and whole watts for each hour. Customers can share a column, or each have their own. For a motor, give volt-amperes. |
| customers.csv | `name,pole,phase,load` | Who is connected, on A, B or C. |
| waiting.csv | `name,pole,load`, and `wanted_phase` if you like | Who is waiting, first in line at the top. |

**Each row has to be on one line.** A cell with a line break (LF or CR) is a mistake, even in quotes, in a heading or in a column that's ignored. A ditto mark (`"`) opens a quote, so it's refused too, unless it's written `""""`, as a spreadsheet saves it.

The example has one day of loads, to be easy to read. This makes up a village with a whole year:

    python3 test/make_village.py tmp/village 180 200 400
    tmp/room tmp/village --min-volts 216.2

## Asking for a phase
An applicant whose pole already has a service box can ask for its phase. Give waiting.csv a column `wanted_phase`, in any position. A cell is A, B or C, in either case, or blank for no wish. Spaces around it are ignored, and anything else is a mistake. The heading has to be spelled just so, since other columns are ignored. In customers.csv, this one is ignored too.

An applicant gets the phase that they want if it has room, even if another has more, and their line says so:

      1. Ada home: phase B, as wanted. At worst, Bello home has 224.00 V at 19:00.

If it has no room, they're decided as if they had no wish: they get the phase with the most room, and are refused only if none has any. Wishes count in the same way for an upgrade or a budget's list. A wish that's met can leave no room for someone further down the list.

## The model
A load lowers another customer's voltage by its current times the resistance of the wires that they share, if they're on the same phase. A wire's resistance is for the round trip, with a neutral of the same size. A load's current is its watts at the minimum voltage, rounded up to a milliamp. Drops are exact, in whole nanovolts. Reactance, the plant's capacity and the cables' current ratings aren't modeled.

- **A motor that's already too low may draw more than is modeled,** so an approved neighbor may really be below the minimum. Beside a 5 kW mill that's too low, a home that's approved with 216.58 V has 213.1 V if the mill still takes its 5 kW.
- **Look-alike names are different people.** Adé is two people if the accent was typed in two ways, or one has a zero-width character, and could be approved twice.

## How it works
Each line out of the plant has its own table of shared resistance, and is planned on its own core. The loads are stored in blocks of 32 hours, each the same time on 32 days. A drop in the report is a row of the table times a block's currents, with SIMD. Few of those products are needed: each phase keeps a ceiling on its drops in every block, and a block whose ceiling is below the worst drop so far is passed over. The answers are those of multiplying everything out.

A budget can have millions of steps to choose from, so its search has its own way to count whom a step helps (src/trial.stet), which starts from a line's drops for the whole year. A trial notes the few poles that its decisions rest on, and a stretch that's a wire longer is only tried if that wire feeds one of them (src/stretches.stet). The list that it chooses is then planned and audited like any village, and everything that's printed comes from that.

## How sure it is
The proofs start from the village as it was read, and end at the plan, before it's put into words. Every voltage in them is a modeled one. They cover every run that prints a plan, but don't show that a run won't panic. The rules are written out by Ohm's law in src/rules.stet, and those for a budget's list in src/restringing_rules.stet.

**Checked on every run, by a check that's proved.** Before anything is printed, an audit walks along the wires without using the table. If it fails, the program panics and prints no plan. It's proved to pass only a plan in which:
- No approved connection pushes anyone below the minimum in any hour. That goes for those whom an upgrade or a budget's list admits too, with just its wires restrung.
- The voltage given in each approval and refusal is that customer's in that hour.
- On each phase, a refusal names the applicant or someone they'd lower, who'd really be too low. So nobody on the waiting list is refused who could be connected without harm.

Also checked on every run with a budget: the price is within it, each new cable is thicker, and the list costs what the search expected and helps as many.

**Proved of a budget's list, given those checks**
- Each wire is listed once, in the order of wires.csv, and the price adds up their lengths times their new cables' prices.
- Everyone who was refused is decided again, in waiting order. Nobody is passed over who could be connected without harm after those ahead of them.
- In every hour, the admitted have the minimum, and everyone else has either that or as much as before the work.
- Each customer who was too low is shown with their lowest voltage and an hour that has it, with all the approved and admitted connected.

**Proved, without relying on the audit**
- Every applicant gets one decision, in waiting order, and it takes no account of anyone behind them.
- An approval's "at worst" is the worst until the next connection: in no hour is the applicant lower, or anyone whom they lower then. That goes for the upgrade's and the list's approvals too.
- The list of those who are too low already has all of them and nobody else, each with their lowest voltage and an hour that has it.
- An applicant gets the phase that they want if it has room, or else the one with the most, and is refused only if none has any. This is proved for the waiting list and the upgrade, but not for a budget's list.
- The upgrade admits someone, and no upgrade of one wire admits more, or as many for less. If none is offered, none would admit anyone.
- The SIMD product of the table and the currents is the drop that Ohm's law gives, also with a wire restrung, and so is the plain walk. Planning each line by itself changes no drop. A sum that didn't fit would panic, and not wrap.
- Packing the loads into less memory changes no current.
- Currents are rounded up and voltages down. A voltage is shown below the minimum just when it is below it.

In the rules about phases and upgrades, "room" is measured at every pole of the line, even one with nobody on it, and in the copies of an hour that fill the last block of 32 (src/line_model.stet). That this is just the room that real customers have in real hours is only tested. The audit doesn't cover it for a wish that's passed over, or for someone whom the upgrade leaves out.

These proofs rely on a few small checks of the program's own bookkeeping, such as that each hour is stored in a place of its own. Those run each time, and panic if they fail.

**Only tested**
- That a good village gets a plan and not a panic, even at the largest resistance and current that are allowed.
- Reading the options and the files: that no line is read as part of another row, every number, which poles each wire joins, the waiting order, and each customer's pole, phase, load and wish. The audit wouldn't notice something misread. loads.csv has a quick reader and a plain one, which are compared on good files and damaged ones. Only the plain one is proved to store the watts that it read, and nearly every good file goes through the quick one.
- A wire's resistance from its cable and length, as built and as restrung. The proofs and the audit take it as given.
- Which list a budget gets, or that it gets none, and the phases on it. That includes its helping at least as many as any one-wire upgrade within the budget, and having no spare wire. Lists are compared with a slow model that tries every step, and that looks for a spare wire by putting each one back.
- Which customer, hour or upgrade is named when several tie, and that those who are too low already are listed once each, in order. These are compared with a slow model that tries everything.
- Wording the report, including the price shown for the upgrade, who is called lifted, which lines say "as wanted" and where the warning about "at worst" goes. test/year.py checks a whole year's report, with a budget and without, against a walk of its own, and test/wishes.sh does so with wishes. test/town.py checks that the town's report hasn't changed, with no column of wishes or a blank one.

## Speed
These are for 8,760 hours and a column of loads for each household, on four cores with AVX-512. They include reading the files and checking the plan. The town is from `python3 test/make_town.py tmp/town`, and has 121 MB of loads. The others are from test/make_village.py.

| Poles | Customers | Applicants | Time | Memory |
|-:|-:|-:|-:|-:|
| 180 | 200 | 400 | 0.016 s | 13 MB |
| 600 | 700 | 1,300 | 0.03 s | 30 MB |
| 1,200 (the town) | 2,000 | 4,000 | 0.05 s | 66 MB |
| 2,000 | 2,000 | 4,000 | 0.06 s | 90 MB |
| 9,000 | 9,000 | 11,000 | 0.15 s | 266 MB |

- More than half of the town's time goes to reading loads.csv. Without AVX-512 it takes about a third longer.
- Wishes make little difference to these times, or to those with a budget.
- Loads that are very uneven, or the same in every hour, let fewer blocks be passed over. The town then takes 0.15 to 0.25 s.
- No line above has more than 150 poles. A line's time grows with about the square of its size, mostly in trying upgrades. One line of 2,000 poles and 4,000 applicants took 0.4 s as a chain, 2.5 s as a branching tree, and 40 s with every pole fed from one hub.
- Rows with quotes or spaces around their numbers are read more slowly. If any file has a mistake, loads.csv is read again whole, to report the first one. For the town, that takes 0.6 s and 450 MB.
- Memory is half a byte or a byte for each load in each hour, and about five for a large load, plus 4 bytes for each pair of poles on a line.

These have a budget of 20,000,000 naira. The village has 4 lines of 100 poles, 500 customers and 1,000 applicants, with a minimum of 223.5 V, and the town has 8 lines, with 216.2 V. A board is one metre of cable that feeds every line, and a service wire is 20 m for each home. test/budget.py times the first three rows, and slow/layouts.py the town with service wires.

| Layout | Time | Memory |
|-|-:|-:|
| The village | 0.4 s | 80 MB |
| The village with service wires | 2 s | 245 MB |
| The village with a board | 22 s | 215 MB |
| The village with both | **85 s** | 840 MB |
| The town | 1.4 s | 185 MB |
| The town with service wires | 8 s | 530 MB |
| The town with a board | **90 s** | 630 MB |
| One line of 2,000 poles, with as many people as the town and nearly every customer too low | **3 min** | 1 GB |

- **A layout is still slow if a thousand wires or more, counting service wires, leave the plant through one.** Everyone beyond it lowers everyone else, so each step has to decide them all again. The rows in bold are like that, and larger ones take longer. Nothing is printed until the end.
- **So is a very long line with no forks,** since every stretch needs a trial. The village with no forks takes 2.4 s, but a chain of 1,000 poles took 19 s for one mill and one day, with the largest budget.
- The search relies on loads having a daily peak. For the village, loads that vary by half around one level all day took 4 s, pure noise 8 s, and rare spikes at random hours 15 s.
- With the largest budget, the town takes 3 s, or 23 s with service wires.
