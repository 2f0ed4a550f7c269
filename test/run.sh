#!/bin/sh
# Runs the built program, $PROGRAM, on the example in README.md. It starts in an empty folder.
set -e
cp -R "$(dirname "$0")/../example/." .

"$PROGRAM" show guest | grep -qF 'gems: 10 earned, 80 paid'
