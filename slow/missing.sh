#!/bin/sh
# Runs test/missing.stet by the minute. Run it from the project's top.
set -e
stet build test/missing.stet -o tmp/missing
tmp/missing minutes
