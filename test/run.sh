#!/bin/sh
# Plays the built program, $PROGRAM, in an empty folder.
set -eu

"$PROGRAM" --help | grep -q usage
"$PROGRAM" --seed 1 < /dev/null | grep -q rain
