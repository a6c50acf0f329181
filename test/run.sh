#!/bin/sh
# Tests the built program, $PROGRAM, with real probes, signals and time. It runs in an empty folder.
set -eu
. "$(dirname "$0")/helpers.sh"

# Each link is played by the file of its name.
cat > probe <<'END'
#!/bin/sh
case $(cat "$1") in
  up) echo "this isn't an announcement" ;;
  hung) trap '' TERM INT HUP; sleep 60 & echo $! >> "$1.pids"; wait ;;
  *) exit 1 ;;
esac
END
chmod +x probe

# step LINK STATE ANNOUNCEMENT...: changes a link, and waits for what that should announce.
step() {
  play "$1" "$2"
  shift 2
  printf '%s\n' "$@" >> expected
  wait_for has_lines out "$(wc -l < expected)"
}

play fiber up
play lte hung
: > out
"$PROGRAM" --probe ./probe --half-life 1h --suppress 1500 --reuse 750 \
  --interval 200ms --timeout 3s fiber lte > out &
damper=$!

step lte hung 'use fiber answering' 'withdraw lte silent'
step lte up 'use lte answering'
step lte down 'withdraw lte silent'
step lte up 'use lte answering'
step lte down 'withdraw lte suppressed'
play lte up
step fiber hung 'use lte last-resort' 'withdraw fiber silent'

# Several of fiber's probes are hanging now, and they ignore SIGTERM.
stop
wait_for none_running
cut -d ' ' -f 2-4 out | diff expected -
