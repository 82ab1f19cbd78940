#!/bin/sh
# Records in a copy that's made of hard links, and so shares the original's log.
set -eu

record() { echo "{\"id\":\"$2\",\"skills\":[\"rust\"]}" | "$PROGRAM" --store "$1" record; }

is_reported() {
  code=0
  "$@" > out 2> err || code=$?
  test "$code" -eq 3 || { echo "$* exited with $code"; cat out; exit 1; }
  test ! -s out
  grep -q 'matches" is damaged' err
}

"$PROGRAM" --store live init
"$PROGRAM" --store live save j1 rust
record live ada
cp -al live trial
record live bob
cp -a live backup
record trial eve

is_reported "$PROGRAM" --store live log
is_reported record live eve

# The copy that wrote last still works, and so does a plain one.
test "$("$PROGRAM" --store trial log)" = "$(printf '1\tada\tj1\n2\teve\tj1')"
test "$(record backup eve)" = "$(printf '3\teve\tj1')"
