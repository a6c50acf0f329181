#!/bin/sh
# Tests that the built program, $PROGRAM, keeps working whatever becomes of its standard error.
# It runs in an empty folder.
set -eu
. "$(dirname "$0")/helpers.sh"

# The probe program is the shell, so each link is played by the script of its name. A probe that was
# a script would fail if it were taken away just after it had started.
mkdir bin
ln -s /bin/sh bin/sh

start() {
  # The probes of lte print more than a pipe holds, and have to get through that to answer.
  play fiber 'echo "hello from fiber" >&2'
  play lte 'seq 20000 >&2'
  : > out
  "$PROGRAM" --probe bin/sh --half-life 1m --suppress 1500 --reuse 750 --interval 100ms \
    --timeout 6s fiber lte > out 3<&- &
  damper=$!
}

# Takes the probe away for a few rounds, so that something is logged. Then fiber has to be withdrawn
# when it goes down, and a shutdown has to be prompt.
check() {
  wait_for grep -q 'use fiber' out
  wait_for grep -q 'use lte' out
  mv bin away
  sleep 0.5
  mv away bin
  play fiber false
  wait_for grep -q 'withdraw fiber' out

  signaled=$(date +%s%N)
  stop
  [ $(($(date +%s%N) - signaled)) -lt 2000000000 ]
  [ "$(wc -l < out)" -eq 3 ]
}

# A file keeps what was written before and after.
{ echo before >&2; start; check; echo after >&2; } 2> err
[ "$(head -n 1 err)" = before ]
[ "$(tail -n 1 err)" = after ]
grep -q "can't probe fiber: " err
grep -q 'hello from fiber$' err
grep -q '^20000$' err

# A full pipe that nobody reads.
mkfifo pipe
exec 3<> pipe
timeout 1 cat /dev/zero >&3 || true
start 2> pipe
check

# The same, with a probe that leaves a process behind.
start 2> pipe
wait_for grep -q 'use lte' out
play lte 'sleep 60 & touch left'
wait_for test -e left
check

# A fault in the setup still ends the program, though it can't say why.
timeout 20 "$PROGRAM" --probe missing/sh --half-life 1m --suppress 2 --reuse 1 a 2> pipe \
  && code=0 || code=$?
[ $code -eq 2 ]

# A pipe whose reader has gone.
start 2> pipe
wait_for grep -q 'use fiber' out
exec 3<&-
check
