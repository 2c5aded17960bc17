#!/bin/sh
# Releases each program in claims/ as a user would. Between them, they rely on all that README.md
# calls proved about the three breakdowns. To try another type of key, give a declaration of OrderId
# and a value of it.
. test/support/user_project.sh

declaration=${1:-type OrderId = Int}
value=${2:-1}

for program in "$package"/claims/*.stet; do
  sed -e 's|^import funnel |import acme/funnel |' \
    -e "s|^type OrderId = Int\$|$declaration|" \
    -e "s|^const an_order: OrderId = 1\$|const an_order: OrderId = $value|" \
    "$program" > src/main.stet
  grep -qxF "$declaration" src/main.stet
  release_prints payment
done
