#!/bin/sh
# Runs the built program, $PROGRAM, in an empty folder.
set -eu

printf 'Ann > Bo\nBo\nAnn\n' > east
"$PROGRAM" open count --cast 3 -c Ann -c Bo east
"$PROGRAM" sheet count | grep -q "$(sha256sum east | cut -d' ' -f1)"
