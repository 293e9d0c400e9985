# Notes

## Open questions about the spec
None.

## Rules that must always hold
1. No approved connection pushes anyone below the chosen voltage in any modeled hour. That includes the applicant, and everyone approved earlier.
2. Every voltage drop is a whole number, and equals what a plain walk along the wires gives.
3. Applicants are considered in waiting order. Nobody loses a place to someone behind them.
4. Nobody is refused if some phase could take them.
5. Each refusal names a customer and an hour, and that customer really would be too low in that hour.
6. Without a budget, the recommended upgrade really admits the applicants that it names, takes no approval away, and no other upgrade of one wire admits more.
7. Rounding never makes the grid look better than it is.
8. An approval's "at worst" is the worst voltage on its phase, as defined below.
9. Everyone who is too low already is listed, with their worst hour, and nobody else is.
10. A list's price is that of its wires, each counted once, and never exceeds the budget.
11. With just the listed wires restrung, everyone called admitted or lifted has the minimum in every hour, nobody is pushed below it, and waiting order is kept.
12. The list helps at least as many as any upgrade of one wire within the budget.
13. A line says "as wanted" just when the applicant wanted the phase that it gives.
14. No line of a file is ever read as part of another row.
15. A list has no spare wire, and helps just the people that it did before its spare wires were left out.

## Other rules
- Exactly the minimum voltage is allowed.
- A customer who's already too low doesn't close their phase. An applicant is refused only for an hour in which they would lower that customer further, or be too low themselves.
- Every customer is on one phase, even a mill.
- Voltage is the only limit, so any load at the plant itself is approved.
- An applicant needs the minimum in every hour, even one in which they draw nothing.
- A refusal doesn't stop the list, so a small load can be approved behind a large one that was refused.
- A phase's worst voltage is the lowest of the applicant's own in any hour, and of anyone else's in an hour when the applicant lowers it. The phase has room if that's at least the minimum.
- An applicant gets the phase that they want if it has room, even if that leaves none for someone behind them. Otherwise they get the phase whose worst voltage is highest, and a tie goes to A, then B. Their line doesn't mention a wish that wasn't met.
- If several customers or hours are equally low, the report names the applicant, or else the customer who's listed first, and then the earliest hour.
- Without a budget, an upgrade is one wire, restrung with one cable that has less resistance.
- An upgrade or a list comes after the approvals. They all stand, on their phases, and only the refused are considered again, in waiting order and with their wishes. It's chosen by how many it helps, and not by how many wishes it meets.
- An upgrade's price is its length times the new cable's price. Of upgrades that admit as many for the same price, the first in wires.csv is chosen, and then the first in cables.csv.
- A budget is a whole number of naira, from 0 to 1,000,000,000,000, with no commas or decimal point. A plus sign or leading zeros are allowed. With one, a list of wires replaces the upgrade, and nothing before it in the report changes.
- A list helps each applicant whom it admits, and each customer who was too low and now has the minimum in every hour. Each list's people are counted afresh.
- A step gives one cable to each wire of a stretch that has more ohms per km so far. Both end wires have to change, and a wire that's chosen again is paid for once, in its last cable.
- A list grows by the step that adds the least price for each added person, of those that help more and keep it within the budget. Ties go to more people, the far wire that's first in wires.csv, the stretch of fewer wires (counting those that don't change), and the cable that's first in cables.csv.
- The single step that helps most (then the cheapest, then those ties) replaces the finished list if it helps more, or as many for less.
- Only then are spare wires left out. A wire is spare if, in its old cable, just the same people are admitted and lifted, on whatever phases. The dearest goes first, or the first in wires.csv if tied, and all the rest are looked at again. The saving isn't spent, and the report is that of the shorter list.
- A list's wires are reported in the order of wires.csv. Everyone who was too low follows, at their earliest worst hour with all the approved and admitted connected.
- With a budget, the report ends with the waiting list if nobody is refused or too low.
- Customers who are too low already are listed in the order of customers.csv.
- A modeled voltage of zero or less is shown as "no voltage left".
- Customers, cables, loads and hours each need a name of their own. Names are case-sensitive, spaces around them are ignored (even no-break ones), and control characters are refused.
- No two columns of a file may have the same heading. Extra columns are otherwise ignored, except in loads.csv, where each is a load. That file needs at least one hour, and a blank or negative load is refused.
- So that no sum can overflow, a route from the plant has at most 2,000 ohms, and everyone's peak currents add up to at most 2,000,000 amps. Lengths and prices go up to a billion, volts and ohms per km to a million, and watts to 4,294,967,295.
