#!/bin/sh
# Builds the benchmark, which fails if a call is too slow at full size or a limit is exceeded.
set -eu

stet build bench/main.stet -o tmp/bench
tmp/bench
