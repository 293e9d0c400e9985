# Notes

## Open questions about the spec
None.

## Rules that must always hold
1. No approved connection pushes anyone below the chosen voltage in any modeled hour. That includes the applicant, and everyone approved earlier.
2. Every voltage drop is a whole number, and equals what a plain walk along the wires gives. Rounding never makes the grid look better than it is.
3. Applicants are considered in waiting order. Nobody loses a place to someone behind them.
4. Nobody is refused if some phase could take them. Each refusal names a customer and an hour, and that customer really would be too low in that hour.
5. An approval's "at worst" is its phase's worst voltage, as defined below. It says "as wanted" just when the applicant wanted that phase.
6. Everyone who is too low already is listed, with their worst hour, and nobody else is.
7. Without a budget, the recommended upgrade really admits the applicants that it names, takes no approval away, and no other upgrade of one wire admits more.
8. The price of a budget's list is that of its wires, each counted once, and never exceeds the budget.
9. With just the listed wires restrung, everyone called admitted or lifted has the minimum in every hour, nobody is pushed below it, and waiting order is kept.
10. A list helps at least as many as any upgrade of one wire within the budget. It has no spare wire, and helps just the people that it did before its spare wires were left out.
11. No line of a file is ever read as part of another row.

## Other rules
These are the ones that neither SPEC.md nor README.md gives.

**Connections**
- Every customer is on one phase, even a mill. Voltage is the only limit, so any load at the plant itself is approved.
- A phase's worst voltage is the lowest of the applicant's own in any hour, even one in which they draw nothing, and of anyone else's in an hour when the applicant lowers it. The phase has room if that's the minimum or more, and the higher it is, the more room. So a customer who's already too low only blocks those who would lower them in an hour when they'd be too low.
- Of phases with equal room, A is given before B, and B before C.
- A refusal doesn't stop the waiting list, so a small load can be approved behind a large one that was refused.

**Restringing**
- A wire is only restrung with a cable that has fewer ohms per km. Its price is its length times the new cable's price.
- An upgrade or a list is chosen by how many it helps, and not by how many wishes it meets. Of upgrades that admit as many for the same price, the first in wires.csv is chosen, and then the first in cables.csv.
- A budget's list is chosen in three stages, and each list's people are counted afresh.
  1. It grows by steps. A step gives one cable to each wire of a stretch that has more ohms per km so far. Both end wires have to change, and a wire that's chosen again is paid for once, in its last cable. Of the steps that help more people and keep the list within the budget, the next is the one that adds the least price for each added person. Ties go to more people, the far wire that's first in wires.csv, the stretch of fewer wires (counting those that don't change), and the cable that's first in cables.csv.
  2. The single step that helps most (then the cheapest, then those ties) replaces the finished list if it helps more, or as many for less.
  3. Spare wires are left out. A wire is spare if, in its old cable, just the same people are admitted and lifted, on whatever phases. The dearest goes first, or the first in wires.csv if tied, and all the rest are looked at again. The saving isn't spent, and the report is that of the shorter list.

**The report**
- If several customers or hours are equally low, it names the applicant, or else the customer who's listed first, and then the earliest hour.
- Customers who are too low already are listed in the order of customers.csv, and a list's wires in the order of wires.csv.
- With a budget, it's the same up to the end of the waiting list, and ends there if nobody is refused or too low.
- A modeled voltage of zero or less is shown as "no voltage left".

**The input**
- A budget has no commas or decimal point. A plus sign or leading zeros are allowed.
- Customers, cables, loads and hours each need a name of their own. Names are case-sensitive, and control characters are refused. Spaces around a name or a wish are ignored, even no-break ones.
- No two columns of a file may have the same heading. Extra columns are otherwise ignored, such as `wanted_phase` in customers.csv. In loads.csv each is a load. That file needs at least one hour, and a blank or negative load is refused.
- So that no sum can overflow, a route from the plant has at most 2,000 ohms, and everyone's peak currents add up to at most 2,000,000 amps. Lengths and prices go up to a billion, volts and ohms per km to a million, and watts to 4,294,967,295.
