#!/bin/sh
# Replaces a folder while the built program waits for a lock, with real flocks, and under the limits
# in package.stet, which the simulated machine doesn't have.
set -e
example=$(dirname "$0")/../example

# $1 is the folder whose lock is waited for, $2 the one that's replaced, and $3 says how.
try() {
  echo "$*"
  mkdir "$*"
  cd "$*"
  cp -R "$example/." .
  cp -R "$2" new
  if [ "$3" = repoint ]; then
    mv "$2" old
    ln -s old "$2"
  fi

  exec 8< "$1" 9< new
  flock 8
  flock 9
  "$PROGRAM" merge guest account --rules rules.json 2> errors 8<&- 9<&- &
  merging=$!
  until ls -l "/proc/$merging/fd" | grep -qF "$(realpath "$1")"; do
    kill -0 "$merging"
    sleep 0.01
  done

  if [ "$3" = repoint ]; then
    ln -sfn new "$2"
  else
    mv "$2" old
    mv new "$2"
  fi

  flock -u 8
  code=0
  wait "$merging" || code=$?
  cat errors
  test "$code" = 1
  grep -qF "\"$2\" is in use" errors
  for folder in guest account; do diff -r "$example/$folder" "$folder/"; done
  diff -r "$example/$2" old
  cd ..
}

for awaited in guest account; do
  for replaced in guest account; do
    for how in restore repoint; do try "$awaited" "$replaced" "$how"; done
  done
done
