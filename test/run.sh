#!/bin/sh
# Runs the built program, $PROGRAM, on the example in README.md. It starts in an empty folder.
set -e
cp -R "$(dirname "$0")/../example/." .
chmod 600 account/save.json

"$PROGRAM" preview guest account --rules rules.json | tail -n +2 | diff explanation.txt -
"$PROGRAM" preview guest account --rules rules.json --json > previewed.json

# A game that's running holds its folder's lock, and keeps the merger out.
code=0
flock account "$PROGRAM" merge guest account --rules rules.json 2> errors || code=$?
test "$code" = 1
grep -qF 'is in use' errors
"$PROGRAM" show guest | grep -qF 'free to play'

"$PROGRAM" merge guest account --rules rules.json | tail -n +2 | diff explanation.txt -
cmp previewed.json account/save.json
test "$(stat -c %a account/save.json)" = 600
"$PROGRAM" show guest | grep -qF 'absorbed by account aino'

# Output that's lost exits with 4, even if it's only the help.
for command in --help "merge --help" "show account"; do
  echo "$command"
  code=0
  "$PROGRAM" $command > /dev/full 2> errors || code=$?
  test "$code" = 4
  grep -qF 'output was lost' errors
done

# Only a plain file that's directly in the folder is a save. Anything else is refused at once, and
# doesn't keep a folder locked.
mkdir -p pipe link folder/save.json slots/slot1 outside
cp account/save.json slots/slot1
ln -s slot1/save.json slots/save.json
ln -s ../account/save.json outside/save.json
mkfifo pipe/save.json link/pipe
ln -s pipe link/save.json
for odd in pipe link folder slots outside; do
  for command in "show $odd" "recover $odd account" "merge guest $odd --rules rules.json"; do
    echo "$command"
    code=0
    timeout 10 "$PROGRAM" $command 2> errors || code=$?
    test "$code" = 2
    grep -qF "$odd/save.json" errors
  done
done
