#!/bin/sh
# A copy of a script's programs for each seat changes no answer. It only shows in the memory that
# the built program takes.
set -e
stet build bench/memory.stet -o tmp/memory
tmp/memory
