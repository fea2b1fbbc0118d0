#!/bin/sh
# Confirms every movement of the largest run, which is too slow for the gate.
# Run it from the project's top, with PORT set to the first of two free ports.
set -e
stet build
DATA=$(mktemp -d)
trap 'rm -rf "$DATA"' EXIT
DATA=$DATA PROGRAM=tmp/main kit/bin/with-database test/largest_pool.py 1000
