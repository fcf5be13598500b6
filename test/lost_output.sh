#!/bin/sh
# A routing that passes doesn't exit with 0 if its report was lost.
set -eu

if [ -w /dev/full ]; then
  echo 'approve "v" start { fallback "v" }' > good.flow
  code=0
  "$PROGRAM" good.flow > /dev/full 2> out || code=$?
  [ "$code" = 2 ]
  grep -qF 'the report is incomplete' out
fi
