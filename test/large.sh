#!/bin/sh
# Runs the built program, $PROGRAM, on far more than a real batch: 20,000 notices, and one notice of
# 2,000 sentences that all use the same words, with a glossary of 20,000 entries.
set -eu

awk 'BEGIN {
  print "original,translation\ncall,llame\nnow,ahora"
  for (i = 0; i < 20000; i++) print "term " i ",palabra* " i
}' > glossary.csv

# Each translation reverses its original. With marks=1, this prints the expected result.
batch() {
  awk -v marks="$1" '
    function original(n) { return "<b>Call " n "</b> now. " }
    function translation(n) { return marks ? "Ahora <b>" n " llame</b>. " : "Ahora " n " llame. " }
    BEGIN {
      print marks ? "id,needs_review,translation" : "id,original,translation"
      for (i = 0; i < 20000; i++) print i "," (marks ? "no" : original(i)) "," translation(i)
      printf "long,%s", marks ? "no" : ""
      if (!marks) for (i = 0; i < 2000; i++) printf "%s", original(i)
      printf ","
      for (i = 0; i < 2000; i++) printf "%s", translation(i)
      print ""
    }'
}

batch 0 > notices.csv
batch 1 > expected.csv
"$PROGRAM" notices.csv --glossary glossary.csv --review review.csv --out marked.csv
cmp expected.csv marked.csv
