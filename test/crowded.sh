#!/bin/sh
# Checks speed on a million orders, in a real build. A .stet script would get a development build.
set -eu

scratch=$(mktemp -d)
trap 'rm -rf "$scratch"' EXIT
stet build test/crowded/main.stet -o "$scratch/crowded"
"$scratch/crowded"
