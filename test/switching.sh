#!/bin/sh
# A copy of a seat's memory that's made and then dropped changes no value, so no claim can see it.
# It only shows in the time that an optimized build takes.
set -e
stet build bench/switching.stet -o tmp/switching
tmp/switching
