#!/bin/sh
# Holds an optimized build to the limits on training and loading 3,000 flights.
set -e
stet build demo/large_schedule.stet -o tmp/large_schedule
tmp/large_schedule
