# Notes

## Open questions about the spec
- **What if a customer is already too low?** That doesn't close their phase. An applicant is refused only for an hour in which they would lower that customer further, or be too low themselves. Currents are still worked out at the minimum voltage, so a motor that's below it may draw more than is modeled, and **an approved neighbor may really be below the minimum**. Take a 5 kW mill that's 2 ohms out, and a home at 0.58 ohms that draws nothing while the mill runs. The home is approved with 216.58 V, but has 213.1 V if the mill still takes its 5 kW. The alternative is to approve nobody on a line's phase while anyone on it is too low.
- **What is one cable upgrade?** Taken as one wire, restrung with one cable that has less resistance. Upgrades of several wires together aren't searched, so none is recommended for a mill that needs two.
- **Does the upgrade come before or after the approved connections?** After. Every approval stands, on its phase, and only the refused applicants are considered again, in waiting order. Starting the list over could let a mill displace homes that were just promised power.
- **Does the table have to be multiplied by every hour of the year?** Taken as no. Every drop that's reported is the table times the hourly currents, with SIMD, but hours that can't be anyone's worst are passed over. The ceilings that show that come partly from following the wires. The report is the same either way.
- **Is voltage the only limit?** The spec names no other, so the plant's capacity and the cables' current ratings aren't checked. Any load at the plant itself is approved, even a megawatt.
- **Is a mill on one phase?** The spec gives each customer one phase, so three-phase connections aren't modeled.
- **Are names that look the same one name?** Taken as no. Adé is two people if the accent was typed in two ways, or one has a zero-width character, so they could be approved twice. The alternative is to compare names as they look.

## Rules that must always hold
1. No approved connection pushes anyone below the chosen voltage in any modeled hour. That includes the applicant, and everyone approved earlier.
2. Every voltage drop is a whole number, and equals what a plain walk along the wires gives.
3. Applicants are considered in waiting order. Nobody loses a place to someone behind them.
4. Nobody is refused if some phase could take them.
5. Each refusal names a customer and an hour, and that customer really would be too low in that hour.
6. The recommended upgrade really admits the applicants that it names, takes no approval away, and no other upgrade of one wire admits more.
7. Rounding never makes the grid look better than it is.
8. An approval's "at worst" is the worst voltage on its phase, as defined below.
9. Everyone who is too low already is listed, with their worst hour, and nobody else is.

## Other rules
- Exactly the minimum voltage is allowed.
- An applicant needs the minimum in every hour, even one in which they draw nothing.
- A refusal doesn't stop the list, so a small load can be approved behind a large one that was refused.
- A phase's worst voltage is the lowest of the applicant's own in any hour, and of anyone else's in an hour when the applicant lowers it. The phase where that's highest is chosen, and a tie goes to A, then B.
- If several customers or hours are equally low, the report names the applicant, or else the customer who's listed first, and then the earliest hour.
- An upgrade's price is its length times the new cable's price. Of upgrades that admit as many for the same price, the first in wires.csv is chosen, and then the first in cables.csv.
- Customers who are too low already are listed in the order of customers.csv.
- A modeled voltage of zero or less is shown as "no voltage left".
- Customers, cables, loads and hours each need a name of their own. Names are case-sensitive, spaces around them are ignored (even no-break ones), and control characters are refused.
- No two columns of a file may have the same heading. Extra columns are otherwise ignored, except in loads.csv, where each is a load. That file needs at least one hour, and a blank or negative load is refused.
- So that no sum can overflow, a route from the plant has at most 2,000 ohms, and everyone's peak currents add up to at most 2,000,000 amps. Lengths and prices go up to a billion, volts and ohms per km to a million, and watts to 4,294,967,295.
