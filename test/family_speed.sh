#!/bin/sh
# A script in Stet isn't optimized, so the benchmark is built as a user's program would be.
set -eu

stet build bench/family.stet -o tmp/family_bench
tmp/family_bench
