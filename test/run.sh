#!/bin/sh
# Runs the built program, $PROGRAM, on real files. It starts in an empty folder.
set -eu

# Runs a command, saves what it prints in the files out and err, and checks its exit code.
expect_exit() {
  expected_code=$1
  shift
  code=0
  "$@" > out 2> err || code=$?
  if [ "$code" != "$expected_code" ]; then
    echo "$*: expected exit code $expected_code, but got $code: $(cat err)"
    exit 1
  fi
}

expect_text() {
  grep -qF -- "$2" "$1" || { echo "expected '$2' in $1, but got: $(cat "$1")"; exit 1; }
}

printf 'id,original,translation\nn1,Boil <b>water</b>.,Hierva el agua.\n' > notices.csv
printf 'original,translation\nwater,agua\n' > glossary.csv
cp notices.csv before.csv

expect_exit 0 "$PROGRAM" notices.csv --glossary glossary.csv --review review.csv
expect_text out 'n1,no,Hierva el <b>agua</b>.'

# A link is another name for an input.
ln -s notices.csv soft.csv
ln notices.csv hard.csv
for link in soft.csv hard.csv; do
  expect_exit 2 "$PROGRAM" notices.csv -g glossary.csv -r review.csv -o "$link"
  expect_text err 'would overwrite notices.csv'
done
cmp notices.csv before.csv

# Every file of decisions can be read, and none is overwritten through a link.
printf 'mark,original,translation,decision\n<b>,Boil ⟦water⟧.,Hierva ⟦el agua⟧.,ok\n' > first.csv
cp review.csv second.csv
expect_exit 0 "$PROGRAM" notices.csv -g glossary.csv -r review.csv -d first.csv -d second.csv
expect_text out 'n1,no,Hierva <b>el agua</b>.'
ln -s first.csv alias.csv
expect_exit 2 "$PROGRAM" notices.csv -g glossary.csv -r alias.csv -d first.csv -d second.csv
expect_text err 'would overwrite first.csv'

# The review isn't lost through a link to an output that doesn't exist yet.
ln -s new.csv dangling.csv
expect_exit 2 "$PROGRAM" notices.csv -g glossary.csv -r dangling.csv -o new.csv
expect_text new.csv 'id,span,mark'

# A review that's filled in is kept, even behind a link, and one that's a pipe isn't read.
cp first.csv filled.csv
ln -s filled.csv latest.csv
expect_exit 2 "$PROGRAM" notices.csv -g glossary.csv -r latest.csv
expect_text err 'latest.csv: line 2: a decision would be lost'
cmp first.csv filled.csv
mkfifo pipe
timeout 20 cat pipe > piped.csv &
expect_exit 0 timeout 20 "$PROGRAM" notices.csv -g glossary.csv -r pipe
wait
expect_text piped.csv 'id,span,mark'
expect_exit 0 "$PROGRAM" notices.csv -g glossary.csv -r /dev/stdout -o marked.csv
expect_text out 'id,span,mark'

expect_exit 0 "$PROGRAM" --help
expect_text out usage
