#!/bin/sh
# Every guard in the package has to be proved without its claims. The package's own `must not panic`
# may use them, but a user's can't count on that, and would reject any call that reaches the guard.
set -eu

verdict=$(stet check -v funnel.stet 2>&1) || { echo "$verdict"; exit 1; }
echo "$verdict"

# A guard that's left to the claims would be named at the end of this line.
echo "$verdict" | grep -Eq '^Guards +[0-9]+ proved, 0 remain$'
