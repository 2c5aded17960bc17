#!/bin/sh
# Runs test/every_claim.sh for all five types of key that README.md names, which takes a few
# minutes. Run it from the package's top after any change to a claim, a spec function or a lemma.
set -eu

test/every_claim.sh
test/every_claim.sh 'type OrderId = Text' '"A-1"'
test/every_claim.sh 'type OrderId = List<u8>' '[1, 1]'
test/every_claim.sh 'type OrderId = (Text, Int)' '("A", 1)'
test/every_claim.sh 'data OrderId { site: Text, visitor: u64 }' 'OrderId { site: "a", visitor: 1 }'
