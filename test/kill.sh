#!/bin/sh
# Sends the built program SIGKILL at each write, sync and rename of a merge and of a catch-up,
# and then recovers.
set -e
example=$(dirname "$0")/../example
if ! strace -o /dev/null true 2> /dev/null; then
  echo 'it needs strace, to time the kills' > "$SKIP_FILE"
  exit 0
fi

merge() { "$PROGRAM" merge guest "$1" --rules rules.json > /dev/null 2>&1; }

reset() {
  rm -rf guest account eero
  cp -R "$example/." .
  mkdir eero
  echo '{"kind": "account", "id": "eero", "progress": {}}' > eero/save.json
}

reset
"$PROGRAM" show guest > guest.before
"$PROGRAM" show account > account.before
merge account
"$PROGRAM" show guest > guest.after
"$PROGRAM" show account > account.after

# Each kill is a system call, which call of it, and the state that recovery has to leave. The third
# rename is the commit, and each rename has a sync before it and one after.
kills='
  pwrite64:1:before pwrite64:2:before pwrite64:3:before pwrite64:4:after
  /^rename:1:before /^rename:2:before /^rename:3:before /^rename:4:after
  fsync:1:before fsync:2:before fsync:3:before fsync:4:before
  fsync:5:before fsync:6:after fsync:7:after fsync:8:after
'

# Runs the command $1 until the kill $2, and sets $state.
run_until_killed() {
  echo "$1 $2"
  IFS=: read -r call count state <<END
$2
END
  code=0
  strace -f -o /dev/null -e "inject=$call:signal=KILL:when=$count" \
    "$PROGRAM" "$1" guest account --rules rules.json || code=$?
  test "$code" = 137

  if ! "$PROGRAM" show guest | grep -qF 'free to play'; then
    code=0
    merge eero || code=$?
    test "$code" = 1
  fi
}

for kill in $kills; do
  reset
  run_until_killed merge "$kill"
  "$PROGRAM" recover guest account > /dev/null
  "$PROGRAM" show guest | diff "guest.$state" -
  "$PROGRAM" show account | diff "account.$state" -

  merge account
  "$PROGRAM" show account | diff account.after -
  test "$(ls -A guest)" = save.json
  test "$(ls -A account)" = save.json
done

catch_up() { "$PROGRAM" catch-up guest account --rules rules.json > /dev/null; }

# Leaves a free copy of an absorbed guest, with a new receipt.
reset_to_copy() {
  reset
  merge account
  sed 's/"GPA.2002"/"GPA.2003"/' "$example/guest/save.json" > guest/save.json
}

reset_to_copy
"$PROGRAM" show guest > guest.before
"$PROGRAM" show account > account.before
catch_up
"$PROGRAM" show guest > guest.after
"$PROGRAM" show account > account.after
grep -qF 'gems: 35 earned, 280 paid' account.after

for kill in $kills; do
  reset_to_copy
  run_until_killed catch-up "$kill"
  code=0
  "$PROGRAM" recover guest account > answer 2>&1 || code=$?
  case $kill in
    # Until the first rename, the saves show no catch-up.
    pwrite64:1:* | /^rename:1:* | fsync:1:*) expected=1 words="isn't caught up" ;;
    *:before) expected=0 words="The catch-up wasn't made." ;;
    *:after) expected=0 words='had already joined' ;;
  esac
  test "$code" = "$expected"
  grep -qF "$words" answer
  "$PROGRAM" show guest | diff "guest.$state" -
  "$PROGRAM" show account | diff "account.$state" -

  catch_up
  "$PROGRAM" show account | diff account.after -
  test "$(ls -A guest)" = save.json
  test "$(ls -A account)" = save.json
done
