#!/bin/sh
# A copy of a script's programs for each seat changes no answer. It only shows in the memory that
# the built program takes.
set -e
stet build bench/memory.stet -o tmp/memory
for shape in one_in_each_frame unsorted_in_few_frames three_passengers mostly_ignored; do
  tmp/memory $shape
done
