#!/bin/sh
# Runs the built program, $PROGRAM, on far more than a real batch: 20,000 notices, and one notice of
# 2,000 sentences that all use the same words, with a glossary of 20,000 entries.
set -eu

awk 'BEGIN {
  print "original,translation\ncall,llame\nnow,ahora"
  for (i = 0; i < 20000; i++) print "term " i ",palabra* " i
}' > glossary.csv

# Writes notices.csv, and the result that's expected to expected.csv. It takes an original and its
# marked translation, each with %d for a number, and how many of them the long notice has.
batch() {
  awk -v original="$1" -v marked="$2" -v count="$3" '
    function row(id, from, to) {
      print id ",no," to > "expected.csv"
      gsub(/<\/?b>/, "", to)
      print id "," from "," to > "notices.csv"
    }
    BEGIN {
      print "id,original,translation" > "notices.csv"
      print "id,needs_review,translation" > "expected.csv"
      for (i = 0; i < 20000; i++) row(i, sprintf(original, i), sprintf(marked, i))
      for (i = 0; i < count; i++) {
        long_original = long_original sprintf(original, i)
        long_marked = long_marked sprintf(marked, i)
      }
      row("long", long_original, long_marked)
    }'
}

# Each translation reverses its original.
batch '<b>Call %d</b> now. ' 'Ahora <b>%d llame</b>. ' 2000
"$PROGRAM" notices.csv --glossary glossary.csv --review review.csv --out marked.csv
cmp expected.csv marked.csv

# Every notice is followed by one that's set aside, for its original or its translation in turn.
awk 'NR > 1 { print; $0 = NR % 2 ? "bad,<p><b>Go</b>,Vaya" : "bad,<b>Go</b>,<X>" } { print }' \
  notices.csv > mixed.csv
code=0
"$PROGRAM" mixed.csv -g glossary.csv -r review.csv -o marked.csv -k 2> messages || code=$?
[ "$code" = 1 ]
grep -v '^bad,yes,' marked.csv | cmp expected.csv -
[ "$(grep -c '^bad,yes,' marked.csv)" = 20001 ]
[ "$(grep -c '^"bad","1","<b>","unplaced"' review.csv)" = 20001 ]
[ "$(grep -c '^carry: mixed.csv: line ' messages)" = 20001 ]
tail -n 1 messages | grep -qxF 'carry: 22000 sure, 0 weak, 20001 unplaced, 20001 set aside'

# These spans have no pair, so they all go to review, where each is bracketed and taken back in. The
# long notice has just 200, since each of its rows has both whole texts.
batch '<b>Stay</b> at %d. ' '<b>Siga</b> en %d. ' 200
code=0
"$PROGRAM" notices.csv -g glossary.csv -r review.csv -o marked.csv || code=$?
[ "$code" = 1 ]
awk -F '","' -v OFS='","' 'NR > 1 {
  number = $1 == "\"long" ? $2 - 1 : substr($1, 2)
  at = index($6, "Siga en " number ".")
  $6 = substr($6, 1, at - 1) "⟦Siga⟧" substr($6, at + 4)
  $8 = "ok\""
} { print }' review.csv > decisions.csv

# The review was filled in where it lay, and is replaced only once the run has its decisions.
cp decisions.csv review.csv
sed '$d' decisions.csv > all_but_one.csv
code=0
"$PROGRAM" notices.csv -g glossary.csv -d all_but_one.csv -r review.csv 2> summary || code=$?
[ "$code" = 2 ]
grep -qF 'review.csv: line 20201: a decision would be lost' summary
"$PROGRAM" notices.csv -g glossary.csv -d decisions.csv -r review.csv -o marked.csv 2> summary
cmp expected.csv marked.csv
grep -qF '20200 decided, 0 unused' summary
