#!/bin/sh
# Tries the built program, $PROGRAM.
set -eu

printf 'mend the bOAt\nsend\n' | "$PROGRAM" | grep -qF 'mnd th boat  ->  mend the boat'
