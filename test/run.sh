#!/bin/sh
# Runs the built program, $PROGRAM, on the example in README.md. It starts in an empty folder.
set -e
cp -R "$(dirname "$0")/../example/." .
chmod 600 account/save.json

"$PROGRAM" preview guest account --rules rules.json | tail -n +2 | diff explanation.txt -
"$PROGRAM" preview guest account --rules rules.json --json > previewed.json

# A game that's running holds its folder's lock, and keeps the merger out.
code=0
flock account "$PROGRAM" merge guest account --rules rules.json 2> errors || code=$?
test "$code" = 1
grep -qF 'is in use' errors
"$PROGRAM" show guest | grep -qF 'free to play'

"$PROGRAM" merge guest account --rules rules.json | tail -n +2 | diff explanation.txt -
cmp previewed.json account/save.json
test "$(stat -c %a account/save.json)" = 600
"$PROGRAM" show guest | grep -qF 'absorbed by account aino'

# A save.json that's a named pipe is refused at once, and doesn't keep the folders locked.
mkdir piped
mkfifo piped/save.json
code=0
timeout 10 "$PROGRAM" recover guest piped 2> errors || code=$?
test "$code" = 2
grep -qF "piped/save.json" errors
