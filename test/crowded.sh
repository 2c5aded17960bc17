#!/bin/sh
# Checks memory and speed on a million orders, in a real build. A .stet script would get a
# development build, which takes about 19 bytes more for each key that's under way.
set -eu

scratch=$(mktemp -d)
trap 'rm -rf "$scratch"' EXIT
stet build test/crowded/main.stet -o "$scratch/crowded"
"$scratch/crowded"
