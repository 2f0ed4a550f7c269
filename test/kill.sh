#!/bin/sh
# Sends the built program SIGKILL at each write, sync and rename of a merge, and then recovers.
set -e
example=$(dirname "$0")/../example
if ! strace -o /dev/null true 2> /dev/null; then
  echo 'it needs strace, to time the kills' > "$SKIP_FILE"
  exit 0
fi

merge() { "$PROGRAM" merge guest "$1" --rules rules.json > /dev/null 2>&1; }

reset() {
  rm -rf guest account eero
  cp -R "$example/." .
  mkdir eero
  echo '{"kind": "account", "id": "eero", "progress": {}}' > eero/save.json
}

reset
"$PROGRAM" show guest > guest.before
"$PROGRAM" show account > account.before
merge account
"$PROGRAM" show guest > guest.after
"$PROGRAM" show account > account.after

# Each kill is a system call, which call of it, and the state that recovery has to leave. The third
# rename is the commit, and each rename has a sync before it and one after.
for kill in \
  pwrite64:1:before pwrite64:2:before pwrite64:3:before pwrite64:4:after \
  /^rename:1:before /^rename:2:before /^rename:3:before /^rename:4:after \
  fsync:1:before fsync:2:before fsync:3:before fsync:4:before \
  fsync:5:before fsync:6:after fsync:7:after fsync:8:after
do
  echo "$kill"
  IFS=: read -r call count state <<END
$kill
END
  reset
  code=0
  strace -f -o /dev/null -e "inject=$call:signal=KILL:when=$count" \
    "$PROGRAM" merge guest account --rules rules.json || code=$?
  test "$code" = 137

  if ! "$PROGRAM" show guest | grep -qF 'free to play'; then
    code=0
    merge eero || code=$?
    test "$code" = 1
  fi

  "$PROGRAM" recover guest account > /dev/null
  "$PROGRAM" show guest | diff "guest.$state" -
  "$PROGRAM" show account | diff "account.$state" -

  merge account
  "$PROGRAM" show account | diff account.after -
  test "$(ls -A guest)" = save.json
  test "$(ls -A account)" = save.json
done
