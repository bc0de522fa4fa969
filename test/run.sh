#!/bin/sh
set -e
sleep 20 <&- >/dev/null 2>>log &
trap 'kill $!' EXIT
sleep 1
"$PROGRAM" $! > out
printf '%s\n' 'stdin is closed' 'stdout writes to /dev/null (discarded)' \
  "stderr appends to $(pwd -P)/log (file)" | diff - out
