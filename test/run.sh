#!/bin/sh
# Tests the built program, $PROGRAM, with real probes, signals and time. It runs in an empty folder.
set -eu

# wait_for TEST...: waits up to twenty seconds for the test to pass.
wait_for() {
  for _ in $(seq 400); do
    if "$@"; then return; fi
    sleep 0.05
  done
  echo "still not true: $*"
  cat out
  exit 1
}

# Each link is played by the file of its name.
cat > probe <<'END'
#!/bin/sh
case $(cat "$1") in
  up) echo "this isn't an announcement" ;;
  hung) trap '' TERM INT HUP; sleep 60 & echo $! >> sleepers; wait ;;
  *) exit 1 ;;
esac
END
chmod +x probe

play() { echo "$2" > new; mv new "$1"; }
has_lines() { [ "$(wc -l < out)" -ge "$1" ]; }
none_sleeping() {
  for pid in $(cat sleepers); do
    if kill -0 "$pid" 2> /dev/null; then return 1; fi
  done
}

# step LINK STATE ANNOUNCEMENT...: changes a link, and waits for what that should announce.
step() {
  play "$1" "$2"
  shift 2
  printf '%s\n' "$@" >> expected
  wait_for has_lines "$(wc -l < expected)"
}

play fiber up
play lte hung
: > out
"$PROGRAM" --probe ./probe --half-life 1h --suppress 1500 --reuse 750 \
  --interval 200ms --timeout 3s fiber lte > out &
damper=$!
trap 'kill $damper 2> /dev/null || true' EXIT

step lte hung 'use fiber answering' 'withdraw lte silent'
step lte up 'use lte answering'
step lte down 'withdraw lte silent'
step lte up 'use lte answering'
step lte down 'withdraw lte suppressed'
play lte up
step fiber hung 'use lte last-resort' 'withdraw fiber silent'

# Several of fiber's probes are hanging now, and they ignore SIGTERM.
kill -TERM $damper
wait $damper
trap - EXIT
wait_for none_sleeping
cut -d ' ' -f 2-4 out | diff expected -
