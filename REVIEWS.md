# Reviews

## 2027-01-08, of a901622
One bug was found, and it's about time. No wrong answer or panic was seen.

### Bug: a budget takes minutes if the lines leave the plant by one shared wire
A plant often feeds its lines through a board. This adds one metre of the thickest cable for that, to the village that test/budget.py times:

    python3 test/make_town.py tmp/v 400 500 1000 4
    tmp/main tmp/v --min-volts 223.5 --budget 20000000    # 1.9 s
    sed -i 's/^plant,/Board,/' tmp/v/wires.csv
    echo 'plant,Board,1,ABC 240' >> tmp/v/wires.csv
    tmp/main tmp/v --min-volts 223.5 --budget 20000000    # 5 min 31 s

- **Right answer:** a list in under a minute. The budget's ticket asks that for this many poles, people, hours and naira, and these loads have a daily peak. Strictly, the village is now one line of 401 poles with 834 refused, where the ticket has four lines and half refused. But README.md gives a minute for one branching line of 2,000 poles, five times as many.
- **What it did:** it took 5 min 31 s on four cores, and printed nothing until the end. At 221.5 V it took 4 min 17 s, against 2.4 s without that wire. The town with the same wire, at 216.2 V, was stopped unfinished after 9 min 40 s, against 7 s. Without a budget, each takes under a second.

### For the owner to decide
These follow the rules as written, and each was seen.
1. **A few customers who are too low can block a whole village.** In the village above, that one metre cuts the approvals from 489 to 166. Nine customers are too low already, and everyone now shares a wire with them, so any lowering at all counts. Home 646 is refused on A because Home 175 "would have 219.93 V", which is what the report says they have already. Should so small a loss refuse someone?
2. **"No restringing … was found" can be said of a budget that would do.** Take the cables Thin (2 ohms per km), Medium (1, at 2,000 naira a metre) and Thick (0.5, at 5,000), and a 6,000 W mill at the end of two 100 m wires of Thin. From 210 V to a minimum of 200 V, a budget of 700,000 finds nothing. One wire of Thick and one of Medium cost just that, and give the mill 201.00 V. README.md warns that a better list may exist, but the report doesn't.
3. **A wish can cost someone else their connection.** A home that asked for A left no room for the mill behind it, and without the wish both were approved. The report recommends a 300,000 naira upgrade, and doesn't say that moving the home would do.
4. **A wish can go unmet without a word,** if its phase has no room (the open question in NOTES.md), or if the heading is `Wanted_phase` or `wanted phase`.
5. **A damaged file that's still good CSV is believed.** With loads.csv cut off in a row's last number, 8000 W was read as 80, the later hours were lost, and the mill was approved. With a ditto mark (`"`) as the note on two rows of customers.csv, the second customer became part of the first one's note. Only the counts in the report's first line show either.
6. **A file that's a link to somewhere outside the folder is refused,** with exit 2 and advice about package.stet that an operator can't follow. So two folders can't share one loads.csv that way, and README.md doesn't say so.

README.md's two warnings, which the owner has already accepted, still apply: the home beside a motor that's too low is approved with 216.58 V, and Adé typed in two ways is approved twice.

### What was tried
- About 60,000 random villages, each with a budget and without, against a separate model in Python written from NOTES.md and the tickets. Every report matched byte for byte. They had ties, wishes, idle hours, free cables, up to 2,100 hours, very large numbers, and CSV with quotes, spaces, CR LF and byte-order marks.
- 10,000 damaged copies of loads.csv, through both readers, which always agreed.
- About 80 odd files and options by hand: other line endings and encodings, repeated rows and headings, rings, and numbers written in other ways.
- loads.csv replaced during 400 runs, which each gave the report for one whole version. Links, pipes, a full disk and a closed output.
- Budgets at the ticket's size with flat loads, one day repeated, missing hours, noise and lines with no forks. Each took under 12 s.
