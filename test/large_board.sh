#!/bin/sh
# Puts a million profiles on the board. Commands that are about one of them have to stay quick.
set -eu

"$PROGRAM" init
seq 1000000 | awk '{
  printf "{\"id\":\"p%07d\",\"skills\":[\"tool-%d\",\"team-%d\"]}\n", $1, $1 % 400, $1 % 7
}' > profiles
"$PROGRAM" record profiles
"$PROGRAM" merge

# These 150 commands take about a second, and would take a minute if each read the whole board.
timeout 20 sh -euc '
  for n in $(seq 50); do
    echo "{\"id\":\"new-$n\",\"skills\":[\"go\"]}" | "$PROGRAM" record 2> /dev/null
    "$PROGRAM" withdraw "$(printf p%07d $((n * 400)))"
    "$PROGRAM" save "s$n" "tool-$n and cobol"
  done
'

"$PROGRAM" status | grep -qx 'board: 1000000'
seq -f 'p%07.0f' 20400 400 1000000 > expected
"$PROGRAM" find tool-0 | cmp expected -
"$PROGRAM" save late tool-0
"$PROGRAM" catch-up late | cut -f 2 | cmp expected -
