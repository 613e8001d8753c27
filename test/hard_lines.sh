#!/bin/sh
# Tests count steps. This holds an optimized build to the limits on real time and memory.
set -e
stet build demo/hard_lines.stet -o tmp/hard_lines
tmp/hard_lines
