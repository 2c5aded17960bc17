#!/bin/sh
# Checks a real build against the limits on memory, which it reads from README.md.
set -eu

scratch=$(mktemp -d)
trap 'rm -rf "$scratch"' EXIT
stet build test/memory/main.stet -o "$scratch/memory"

# Checks that a peak, in bytes, is within the limit in the row of README.md that begins like this.
check_row() {
  limit=$(sed -n "s/^| $1.*| \([0-9]*\) MB |\$/\1/p" README.md)
  echo "$1: $2 bytes, of ${limit:?README.md gives no limit for \"$1\"} MB"
  test "$2" -le $((limit * 1000000))
}

"$scratch/memory" > "$scratch/peaks"
read -r report breakdowns list < "$scratch/peaks"
check_row 'A report' "$report"
check_row 'Then breakdowns' "$breakdowns"
check_row 'Then a list' "$list"
