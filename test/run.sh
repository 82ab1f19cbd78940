#!/bin/sh
# Tries the built program, $PROGRAM, on real files.
set -eu

"$PROGRAM" init
"$PROGRAM" status | grep -qx 'segments: 0'
