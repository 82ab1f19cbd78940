#!/bin/sh
# Both load and rename have to stay quick in a store that has a million searches or more, a third
# of them in one long list.
set -eu

searches() {
  seq 1000000 | awk -v set="$1" '{
    print set "-" $1, ($1 % 3 ? "tool-" $1 % 2000 " and go" : "salary 90000.. and not php")
  }'
}

"$PROGRAM" init
searches a | "$PROGRAM" load -

# This takes a few seconds, unless each new id is slow to look up.
searches b | timeout 50 "$PROGRAM" load -

# These take about a second, and would take minutes if each read all the searches.
timeout 20 sh -euc 'for n in $(seq 50); do "$PROGRAM" rename "a-$n" "c-$n"; done'
"$PROGRAM" status | grep -qx 'searches: 2000000'
