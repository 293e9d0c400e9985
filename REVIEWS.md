# Reviews

## 2027-01-08, of a901622
One bug was found, and it's about time. No wrong answer or panic was seen.

### Bug: a budget takes minutes if the lines leave the plant by one shared wire
A plant often feeds its lines through a board. This adds one metre of the thickest cable for that, to the village that test/budget.py times:

    python3 test/make_town.py tmp/v 400 500 1000 4
    tmp/main tmp/v --min-volts 223.5 --budget 20000000    # 1.9 s
    sed -i 's/^plant,/Board,/' tmp/v/wires.csv
    echo 'plant,Board,1,ABC 240' >> tmp/v/wires.csv
    tmp/main tmp/v --min-volts 223.5 --budget 20000000    # 5 min 31 s

- **Right answer:** a list in under a minute. The budget's ticket asks that for this many poles, people, hours and naira, and these loads have a daily peak. Strictly, the village is now one line of 401 poles with 834 refused, where the ticket has four lines and half refused. But README.md gives a minute for one branching line of 2,000 poles, five times as many.
- **What it did:** it took 5 min 31 s on four cores, and printed nothing until the end. At 221.5 V it took 4 min 17 s, against 2.4 s without that wire. The town with the same wire, at 216.2 V, was stopped unfinished after 9 min 40 s, against 7 s. Without a budget, each takes under a second.

### For the owner to decide
These follow the rules as written, and each was seen.
1. **A few customers who are too low can block a whole village.** In the village above, that one metre cuts the approvals from 489 to 166. Nine customers are too low already, and everyone now shares a wire with them, so any lowering at all counts. Home 646 is refused on A because Home 175 "would have 219.93 V", which is what the report says they have already. Should so small a loss refuse someone?
2. **"No restringing … was found" can be said of a budget that would do.** Take the cables Thin (2 ohms per km), Medium (1, at 2,000 naira a metre) and Thick (0.5, at 5,000), and a 6,000 W mill at the end of two 100 m wires of Thin. From 210 V to a minimum of 200 V, a budget of 700,000 finds nothing. One wire of Thick and one of Medium cost just that, and give the mill 201.00 V. README.md warns that a better list may exist, but the report doesn't.
3. **A wish can cost someone else their connection.** A home that asked for A left no room for the mill behind it, and without the wish both were approved. The report recommends a 300,000 naira upgrade, and doesn't say that moving the home would do.
4. **A wish can go unmet without a word,** if its phase has no room (the open question in NOTES.md), or if the heading is `Wanted_phase` or `wanted phase`.
5. **A damaged file that's still good CSV is believed.** With loads.csv cut off in a row's last number, 8000 W was read as 80, the later hours were lost, and the mill was approved. With a ditto mark (`"`) as the note on two rows of customers.csv, the second customer became part of the first one's note. Only the counts in the report's first line show either.
6. **A file that's a link to somewhere outside the folder is refused,** with exit 2 and advice about package.stet that an operator can't follow. So two folders can't share one loads.csv that way, and README.md doesn't say so.

README.md's two warnings, which the owner has already accepted, still apply: the home beside a motor that's too low is approved with 216.58 V, and Adé typed in two ways is approved twice.

### What was tried
- About 60,000 random villages, each with a budget and without, against a separate model in Python written from NOTES.md and the tickets. Every report matched byte for byte. They had ties, wishes, idle hours, free cables, up to 2,100 hours, very large numbers, and CSV with quotes, spaces, CR LF and byte-order marks.
- 10,000 damaged copies of loads.csv, through both readers, which always agreed.
- About 80 odd files and options by hand: other line endings and encodings, repeated rows and headings, rings, and numbers written in other ways.
- loads.csv replaced during 400 runs, which each gave the report for one whole version. Links, pipes, a full disk and a closed output.
- Budgets at the ticket's size with flat loads, one day repeated, missing hours, noise and lines with no forks. Each took under 12 s.

## 2027-01-08, second review, of 7813243
This looked where the review above didn't. It found one more bug, also about time, and no wrong answer or panic. The code hasn't changed, so the bug above is still open.

### Bug: a budget takes minutes if each home's service wire is in wires.csv
The only way to count the loss between a pole and a home is to list that wire. This gives everyone in README.md's town 20 m of thin cable from their pole. The eight lines still share no wire.

    python3 test/make_town.py tmp/t
    tmp/main tmp/t --min-volts 216.2 --budget 20000000    # 6.6 s
    cd tmp/t
    echo 'Service,3.08,900' >> cables.csv
    awk -F, 'FNR>1 {print $2","$1",20,Service"}' customers.csv waiting.csv >> wires.csv
    sed -i -E '2,$s/^([^,]*),[^,]*/\1,\1/' customers.csv waiting.csv
    cd ../..
    tmp/main tmp/t --min-volts 216.2 --budget 20000000    # 15 min 3 s

- **Right answer:** a list in about a minute or less. The people, loads and budget are the same, and about half are still refused. No ticket sets a time for this size, which is now eight lines of about 900 poles. But the only slow cases that README.md gives are pure noise, and a minute for a line of 2,000 poles.
- **What it did:** it took 15 min 3 s on four cores to list 36 wires. That's 137 times as long for six times the wires. The village of test/budget.py (`400 500 1000 4`, at 223.5 V) goes from 1.8 s to 76 s in the same way. Without a budget, the town with these wires takes 0.2 s.

### For the owner to decide
These follow the rules as written, and each was seen.
1. **A list can charge for wires that get nobody admitted or lifted.** With the largest budget, the town at 216.2 V is told to restring 115 wires. Leave out the seven that feed poles 1-21, 1-49, 1-129, 1-131, 1-138, 4-33 and 4-48, and the very same people are admitted and lifted, for 2,664,000 naira less. Should a finished list drop the wires that it doesn't need?
2. **More money can help fewer people.** In test/budget.py's village at 223.5 V, a budget of 19,000,000 helps 413 people for 18,960,800 naira. A budget of 20,000,000 helps 394, for 19,949,400. README.md says that a better list may exist, but an operator wouldn't think to look for it by offering less.
3. **"At worst" is only the worst until the next approval.** Put four applicants at the end of 200 m of 2 ohms per km, with a minimum of 200 V: a 200 W clinic, two 300 W homes and a 7,000 W mill. The report says "At worst, Clinic has 229.20 V", and then approves the mill on the same pole and phase with 201.20 V, which is what the clinic will have too. README.md says "in no hour is the applicant lower", without saying there that later approvals are left out. An operator could quote the first figure to the clinic.
4. **Some likely slips give approvals without a warning.** `--plant-volts 400`, the voltage between two phases, approves everyone in example/, with a home at 390.83 V. `--help` says to give the voltage from a phase to neutral, but README.md doesn't. And a mill whose column is all zeros, as it might be with no meter yet, is approved.
5. **A file that a spreadsheet saved as Windows-1252 is refused if it has an accent.** That's exit 2 and "it isn't UTF-8 text", with no line. README.md doesn't say that the files have to be UTF-8.

### What was tried
- About 36,000 random villages against a new brute-force model in C++, and every report matched byte for byte. They had up to 120 poles, 600 people, 300 columns of loads or 8,784 hours, and about 10,000 got a budget's list. They had ties, wishes, minimums from 5 V to 10,000 V, and loads on each side of the sizes where the packing changes (15, 255 and 10,000 W).
- Each of those also on one core, and in a build without AVX-512, with the same report.
- Carrying out the plan for example/, the village and the town: moving the approved into customers.csv, restringing the list's wires, and running again. Nobody new was too low, and just those promised were admitted, on the same phases.
- Budgets from 1,000,000 to 20,000,000 for the village, and about 1,000 pairs of a budget and a minimum for example/. Nobody who stayed too low was left worse off.
- Other times with a budget. For the village, 28 cables took 5 s, most customers too low 2 s, and one core without AVX-512 6 s. Shuffled hours took 8 s, or 16 s for the town. A year of quarter hours took 33 s, or 46 s and 973 MB for the town.
- Without a budget, the town as one line, with service wires, flat loads or shuffled hours, took at most about 10 s.
- Exactly 2,000 ohms with exactly 2,000,000 amps, and a watt more. 20,000 lines, a chain of 20,000 poles, a loads.csv with no loads, two of them joined end to end, and stray CRs in its heading.
