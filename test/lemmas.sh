#!/bin/sh
# A lemma's Int can be any size. If a lemma only holds for 64-bit ones, `stet prove` accepts it
# here, with a caveat, but an importer's release doesn't. This is the quick part of
# slow/importer.sh, as the proofs are cached by the time that the gate runs it.
set -eu

verdicts=$(stet prove -v)
if echo "$verdicts" | grep 'for values that code can hold'; then
  echo "give these lemmas' numbers a range, or no importer can be released"
  exit 1
fi
