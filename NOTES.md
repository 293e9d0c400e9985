# Notes

## Open questions about the spec
- **What is one cable upgrade?** Taken as one wire, restrung with one cable that has less resistance. Upgrades of several wires together aren't searched.
- **Does the upgrade come before or after the approved connections?** After. Every approval stands, on its phase, and only the refused applicants are considered again, in waiting order. Starting the list over could let a mill displace homes that were just promised power.
- **What if a customer is already too low?** That doesn't close the whole grid. An applicant is refused only for an hour in which they would lower that customer further.
- **Is voltage the only limit?** The spec names no other, so the plant's capacity and the cables' current ratings aren't checked.
- **Is a mill on one phase?** The spec gives each customer one phase, so three-phase connections aren't modeled.

## Rules that must always hold
1. No approved connection pushes anyone below the chosen voltage in any modeled hour. That includes the applicant, and everyone approved earlier.
2. Every voltage drop is a whole number, and equals what a plain walk along the wires gives.
3. Applicants are considered in waiting order. Nobody loses a place to someone behind them.
4. Nobody is refused if some phase could take them.
5. Each refusal names a customer and an hour, and that customer really would be too low in that hour.
6. The recommended upgrade really admits the applicants that it names, takes no approval away, and no other upgrade of one wire admits more.
7. Rounding never makes the grid look better than it is.
