#!/bin/sh
# Runs test/every_claim.sh for all five types of key that README.md names, which takes a few
# minutes. Run it from the package's top after any change to a claim, a spec function or a lemma.
exec test/every_claim.sh 1 'Text("A-1")' 'List.filled(2, u8(1))' '(Text("A"), 1)' \
  'Visit { site: "shop", visitor: 1 }'
