#!/bin/sh
# Tries the built program, $PROGRAM, on real files: README.md's example, and very long lines.
set -eu

"$PROGRAM" init
"$PROGRAM" save backend 'sql and (rust or go) and salary 90000..140000'
"$PROGRAM" save no-php 'not php'
echo '{"id":"ada","skills":["SQL","Rust"],"salary":120000}' > ada.jsonl
printf '1\tada\tbackend\n2\tada\tno-php\n' > expected
"$PROGRAM" record ada.jsonl > out
diff expected out
"$PROGRAM" record ada.jsonl > out
test ! -s out
"$PROGRAM" log > out
diff expected out

echo '{"id":"bo","skills":["SQL","Go","PHP"],"salary":95000}' | cat ada.jsonl - > people.jsonl
printf '3\tbo\tbackend\n' > latest
"$PROGRAM" record people.jsonl > out
diff latest out
"$PROGRAM" log --after 0 > out
cat expected latest | diff - out
"$PROGRAM" log --after 2 > out
diff latest out
"$PROGRAM" log --after 3 > out
test ! -s out

# Searches with 100,000 alternatives or requirements, and a profile with 100,000 skills.
{
  echo "any $(seq -s ' or ' 100000)"
  echo "all $(seq -s ' and ' 100000)"
  echo "too-many $(seq -s ' and ' 100001)"
} | "$PROGRAM" load -
echo "{\"id\":\"max\",\"skills\":[\"$(seq -s '","' 100000)\"]}" | "$PROGRAM" record > out
printf '4\tmax\tall\n5\tmax\tany\n6\tmax\tno-php\n' | diff - out
"$PROGRAM" merge
"$PROGRAM" list | cut -f 1,3 | grep -qx "$(printf 'too-many\tskill:100001')"

# Output that can't be written is exit code 3, whichever command printed it.
for command in status list log "preview ada.jsonl" "invent profiles 1"; do
  code=0
  "$PROGRAM" $command > /dev/full || code=$?
  test "$code" -eq 3 || { echo "$command exited with $code"; exit 1; }
done
