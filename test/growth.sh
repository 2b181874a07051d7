#!/bin/sh
# Work that grows faster than its input changes no answer, so no claim can see it.
set -e
stet build bench/growth.stet -o tmp/growth
tmp/growth
