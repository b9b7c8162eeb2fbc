#!/bin/sh
# Runs the built program, $PROGRAM, on real files and pipes. It starts in an empty folder.
set -eu

cat > history.csv <<'END'
address,fingerprint
https://a.example/?id=1&s=1,one
https://a.example/?id=1&s=2,one
https://a.example/?id=2&s=2,two
END
printf 'https://a.example/?id=%s\n' '3&s=1' '3&s=2' '4&é=&é=' > list.txt
printf 'https://a.example/?id=%s\n' '3&s=1' '4&é=&é=' > expected.txt

"$PROGRAM" history.csv list.txt --report report.json --min-pairs 1 > once.txt
diff expected.txt once.txt
grep -qF '"duplicate_of": "https://a.example/?id=3&s=1"' report.json

cat once.txt | "$PROGRAM" history.csv /dev/stdin --report report.json --min-pairs 1 > twice.txt
diff once.txt twice.txt

code=0
"$PROGRAM" history.csv list.txt --report report.json > /dev/full || code=$?
test "$code" = 3

code=0
"$PROGRAM" history.csv list.txt --report out > out || code=$?
test "$code" = 2
