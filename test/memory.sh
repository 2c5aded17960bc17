#!/bin/sh
# Checks a real build against the limits on memory, which it reads from README.md. A .stet
# script would get a development build, which takes about 19 bytes more for each key under way.
set -eu

scratch=$(mktemp -d)
trap 'rm -rf "$scratch"' EXIT
stet build test/memory/main.stet -o "$scratch/memory"

# Checks that a peak, in bytes, is within the limit in the row of README.md that begins like this.
check_row() {
  limit=$(sed -n "s/^| $1.*| \([0-9]*\) MB |\$/\1/p" README.md)
  echo "$1: $2 bytes, of ${limit:?README.md gives no limit for \"$1\"} MB"
  test "$2" -le $((limit * 1000000))
}

"$scratch/memory" everything > "$scratch/peaks"
read -r report breakdowns list < "$scratch/peaks"
check_row 'A report' "$report"
check_row 'Then breakdowns' "$breakdowns"
check_row 'Then a list' "$list"

peak=$("$scratch/memory" parts)
check_row 'Or just a breakdown' "$peak"

peak=$("$scratch/memory" copy)
check_row 'Or just a copy' "$peak"

# A list takes at most `fixed` bytes for each key, and `percent` of its key's and segment's lengths.
sed -n 's/.* at most \([0-9]*\) bytes for each key, plus \([0-9]*\)% of .*/\1 \2/p' README.md \
  > "$scratch/rule"
read -r fixed percent < "$scratch/rule"

# The allocator rounds 1,025 and 1,537 bytes up by the most, of the lengths that we've tried.
for key in 9 129 1025 1537; do
  for segment in 1 17 257 1025 1537 2000; do
    each=$("$scratch/memory" list $key $segment)
    echo "a list took $each bytes for each key of $key bytes in a segment of $segment"
    test "$each" -le $((fixed + (key + segment) * percent / 100))
  done
done
