#!/bin/sh
# Runs every case of test/rounding.stet, in an optimized build. Run it from the project's top.
set -eu

stet build test/rounding.stet -o tmp/rounding
tmp/rounding all
echo "Every rounding was exact."
