#!/bin/sh
# Tries the built program, $PROGRAM.
set -eu

[ "$(echo 'mend the bOat' | "$PROGRAM")" = 'mnd th bot' ]
