#!/bin/sh
# Checks a year's reports, with a budget and without, when most of the applicants want a phase.
exec python3 "$(dirname "$0")/year.py" --wishes
