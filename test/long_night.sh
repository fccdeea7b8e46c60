#!/bin/sh
# A script that's written in Stet isn't optimized, so this builds the program first.
set -e
stet build bench/long_night.stet -o tmp/long_night
tmp/long_night
