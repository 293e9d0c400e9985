# Room on the Village Grid

`room` is for the operator of a solar minigrid that has a waiting list. Each new customer lowers the voltage for everyone who shares a wire and a phase with them. From your wires and hourly loads, `room` decides which applicants you can connect, and on which phase, without pushing anyone below a voltage that you choose. It also finds the wires that would let more people in if they had thicker cable.

## Running it
Build it, and run it on the village in example/:

    stet build -o tmp/room
    tmp/room example --min-volts 216.2

`--min-volts` is the lowest voltage that a customer may get. `--plant-volts` is 230 unless you give it. **It's measured from a phase to neutral, so give 230 and not 400.** Here is part of the report, which is all in example/report.txt:

    Approved 4 of 6 applicants.
    Each "at worst" leaves out later connections, which may lower it as far as the minimum.
      1. Nwosu home: phase A. At worst, Nwosu home has 220.83 V at 19:00.
      2. Cassava mill: refused.
           On A, Musa home would have 216.03 V at 11:00.
           On B, Eze home would have 215.53 V at 11:00.
           On C, Danjuma home would have 215.53 V at 11:00.
      ...
    Best upgrade: restring Church to Riverside (240 m) with ABC 50 in place of ABC 16, for 1,296,000 naira.
    It would admit 2 more.

Applicants are decided in waiting order. Each gets the phase with the most room, which is the most voltage to spare, and is refused only if no phase has room. The upgrade is the one wire that would admit the most if it were restrung. Every approval stands, on its phase, and only the refused are considered again, in waiting order.

The exit code is 0 for a plan, even one with refusals, 1 for a mistake in a file, 2 for a bad option or a file that can't be read, and 3 if the output was lost. A closed pipe ends it quietly with 141.

### With a budget
`--budget` takes a whole number of naira, from 0 to 1000000000000. A list of wires then replaces the upgrade:

    tmp/room example --min-volts 220 --budget 3000000

    Within 3,000,000 naira: restring 2 wires (460 m), for 2,148,000 naira.
      plant to Market (220 m): ABC 50 in place of ABC 25, 1,188,000 naira.
      Church to Riverside (240 m): ABC 35 in place of ABC 16, 960,000 naira.
    It would admit 3 more.

A list helps the applicants whom it admits, and the customers who were too low and whom it lifts to the minimum in every hour. It grows by the stretch of wires that costs least for each person helped, and wires that turn out to be spare are left out. NOTES.md has the exact rules.

## Your own village
Put five CSV files in a folder, each with a heading row.

| File | Columns | What it lists |
|-|-|-|
| cables.csv | `cable,ohms_per_km,naira_per_metre` | The cables in use, and those that you could buy. Give one conductor's resistance, to at most three decimals. |
| wires.csv | `from,to,metres,cable` | Each wire, away from the pole called `plant`, in whole metres. They can be in any order, but can't form a ring. |
| loads.csv | `hour`, and a column for each load | A label and whole watts for each hour. Customers can share a column. For a motor, give volt-amperes. |
| customers.csv | `name,pole,phase,load` | Who is connected, on A, B or C. |
| waiting.csv | `name,pole,load`, and `wanted_phase` if you like | Who is waiting, first in line at the top. |

**The files must be UTF-8, and can't be links out of the folder. Each row has to be on one line.** A line break (LF or CR) in any cell is a mistake, even in quotes. A ditto mark (`"`) opens a quote, so it's refused too, unless it's written `""""`, as a spreadsheet saves it.

An applicant can ask for a phase in `wanted_phase`, with A, B or C in either case. A blank is no wish, and anything else is a mistake. Spell the heading just so, since other columns are ignored. They get that phase if it has room, and their line says "as wanted". Otherwise they're decided as if they had no wish, and the report doesn't mention it. Wishes count for an upgrade or a list too. **A wish that's met can leave no room for someone further down.**

The example has one day of loads. This makes up a village with a whole year:

    python3 test/make_village.py tmp/village 180 200 400
    tmp/room tmp/village --min-volts 216.2

## The model and its limits
A load lowers the voltage of someone on its phase by its current times the resistance of the wires that they share. That resistance is for the round trip, with a neutral of the same size. The current is the load's watts at the minimum voltage, rounded up to a milliamp. Reactance, the plant's capacity and the cables' current ratings aren't modeled.

- **"At worst" isn't a promise.** It's the worst just after that connection, and later ones may lower it as far as the minimum. The report says so wherever it approves or admits two or more.
- **One shared metre of cable can block many applicants.** Any lowering at all of someone in an hour when they're too low refuses an applicant on that phase.
- **A better list may exist,** since not every list is tried. A smaller budget may help more people, and a budget that finds nothing may yet be enough.
- **The loads are believed.** That goes for a loads.csv that was cut short but is still good CSV, and for a column of zeros. Check the count of hours in the report's first line.
- **A motor that's already too low may draw more than is modeled,** so an approved neighbor may really be below the minimum. Beside such a 5 kW mill, a home that's approved with 216.58 V can have 213.1 V.
- **Look-alike names are different people.** Adé could be approved twice if the accent was typed in two ways, or if one name has a zero-width character.

## How long it takes
These times are for a year of loads on four cores with AVX-512. The village has 400 poles and 1,500 people, and the town has 1,200 poles and 6,000. Without a budget, the town takes 0.05 s and 66 MB. With 20,000,000 naira, the time depends on the layout:

| Layout | Village | Town |
|-|-:|-:|
| Separate lines from the plant | 0.4 s, 80 MB | 1.4 s, 185 MB |
| A service wire to each home | 2 s, 245 MB | 8 s, 530 MB |
| A board, which feeds every line by one wire | 22 s, 215 MB | **90 s**, 630 MB |
| A board and service wires | **85 s**, 840 MB | |

Nothing is printed until the end, and these are slow:
- **A budget is slow if a thousand wires or more leave the plant through one,** counting service wires. One line of 2,000 poles with the town's people took 3 minutes and 1 GB.
- **It's also slow for a very long line with no forks.** A chain of 1,000 poles took 19 s for one mill and one day, with the largest budget.
- **It's slower for loads with no daily peak.** The village took 4 to 15 s with level, noisy or spiky loads.
- **Even without a budget, one very large line is slow.** With 2,000 poles all fed from one hub, it took 40 s.

## What's proved, and what's only tested
The proofs start from the village as it was read, and end at the plan, before it's put into words. Every voltage in them is a modeled one. They cover every run that prints a plan, but don't show that a run won't panic.

**These are checked on every run, by an audit that's proved.** If it fails, the program panics and prints no plan.
- No approved connection pushes anyone below the minimum in any hour. That includes those whom an upgrade or a list admits, with just its wires restrung.
- The voltage in each approval and refusal is that customer's in that hour.
- On each phase, a refusal names the applicant or someone they'd lower, who'd really be too low. So nobody on the waiting list is refused who could be connected without harm.

Every run also checks that a list is within its budget, that each new cable is thicker, and that the list costs what the search expected and helps as many.

**Given those checks, these are proved of a budget's list.**
- Each wire is listed once, in the order of wires.csv, and the price adds up their lengths times their new cables' prices.
- Everyone who was refused is decided again, in waiting order, and nobody is passed over who could be connected without harm after those ahead of them.
- In every hour, the admitted have the minimum, and everyone else has either that or as much as before the work.
- Each customer who was too low is shown at their lowest, with all the approved and admitted connected.

**These are proved without the audit,** given a few checks of the program's own bookkeeping on each run.
- Every applicant gets one decision, in waiting order, which takes no account of anyone behind them.
- An approval's "at worst" is the worst until the next connection, for the applicant and for anyone in an hour when they lower them.
- Just those who are too low already are listed, each at their lowest.
- An applicant gets the phase that they want if it has room, or else the one with the most, and is refused only if none has any. This is proved for the waiting list and the upgrade, but not for a budget's list.
- The upgrade admits someone, and no upgrade of one wire admits more, or as many for less. If none is offered, none would admit anyone.
- The fast arithmetic and the plain walk along the wires both give the drops that Ohm's law does, and packing the loads changes no current. A sum that didn't fit would panic, and not wrap.
- Currents are rounded up and voltages down. A voltage is shown below the minimum just when it is below it.

**These are only tested.**
- A good village gets a plan and not a panic, even at the largest resistance and current.
- The options and the files are read correctly, and each wire gets the right resistance for its cable and length, as built and as restrung. The audit wouldn't notice a slip there. loads.csv has a quick reader and a plain one. Only the plain one is proved to store the watts that it read, and nearly every good file goes through the quick one.
- The room in the proofs about phases and upgrades is the room that real customers have. Those proofs also count poles with nobody on them, and repeated hours that pad the year. The audit doesn't cover this for a wish that's passed over, or for someone whom the upgrade leaves out.
- A budget gets the right list, or none, with the right phases. That includes helping as many as any upgrade within the budget, and having no spare wire. Lists are compared with a slow model that tries every step.
- Ties are broken as NOTES.md says, and those who are too low are listed once each, in order.
- The report is worded correctly, including the upgrade's price, who is called lifted, "as wanted" and the warning about "at worst".

## For programmers
Each line out of the plant is planned on its own core. A drop is a row of the line's table of shared resistance times the currents, worked out with SIMD for a block of 32 hours. Ceilings on the drops let most blocks be passed over.

| Job | Files in src/ |
|-|-|
| The command and its report | main, report |
| Reading the files | folder, sheet, village, wiring, load_sheet (plain), load_file and cells (quick) |
| Storing the loads as currents | supply, scale, loads, block, rows, transpose |
| Wires and lines | network, layout, line, runs, shared_resistance |
| The plan, with its upgrade | **plan**, combine, already_low, admission, refusal, upgrade |
| Finding a phase's worst drop | **grid**, site, feeder, search, drop_table, ceilings, scratch, occupancy, witnesses, vectors |
| Choosing a budget's list | **budget**, draft, stretches |
| Trials, which count whom a list would help | **trial**, outcome, baseline, leg, gauge |
| Planning the chosen list, for the report | restringing, worst_hours |
| The audit | audit, audit_\*, and plain_audit to test it against |
| The rules, for claims only | **rules**, restringing_rules, circuit, line_model, worst_case |
| The steps of the proofs | by_line, upgrade_by_line, line_drops, walk_stages |

A module's tests are beside it, and main\*.tests run the whole command. model.tests is the slow model, and samples.tests draws villages. Keep the model, the spec functions and both audits apart from the code that they check.

A change has to pass `stet prove --thorough` and `stet test --thorough --scripts`. The scripts in test/ check and time whole years. Without `--thorough` they get a slower build, and test/budget.py can run out of time. slow/layouts.py times more layouts, and says how to run it.
