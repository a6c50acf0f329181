#!/bin/sh
# Tests that hung probes don't use up the open files of the built program, $PROGRAM, so that other
# links are still probed. It runs in an empty folder.
set -eu

# wait_for TEST...: waits up to twenty seconds for the test to pass.
wait_for() {
  for _ in $(seq 400); do
    if "$@"; then return; fi
    sleep 0.05
  done
  echo "still not true: $*"
  cat out
  head -n 5 err
  exit 1
}

cat > probe <<'END'
#!/bin/sh
case $1 in hung*) echo $$ >> "$1.pids"; exec sleep 120 ;; esac
[ -e "$1.up" ]
END
chmod +x probe

was_probed() { [ -e "$1.pids" ] && [ "$(wc -l < "$1.pids")" -ge "$2" ]; }
none_running() {
  for pid in $(cat ./*.pids); do
    if kill -0 "$pid" 2> /dev/null; then return 1; fi
  done
}

# start FILES ARGUMENT...
start() {
  (
    ulimit -n "$1"
    shift
    exec "$PROGRAM" --probe ./probe --half-life 1m --suppress 1500 --reuse 750 "$@"
  ) > out 2> err &
  damper=$!
}

# check FILES INTERVAL TIMEOUT PROBES LINK...: fiber goes down after `hung` has had that many
# probes, which is more than there are files for.
check() {
  files=$1 interval=$2 timeout=$3 probes=$4
  shift 4
  rm -f ./*.pids
  touch fiber.up lte.up
  start "$files" --interval "$interval" --timeout "$timeout" "$@" fiber lte
  wait_for grep -q 'use fiber' out
  wait_for was_probed hung "$probes"
  rm fiber.up
  wait_for grep -q 'withdraw fiber' out
  kill -TERM $damper
  wait $damper
  wait_for none_running
  cut -d ' ' -f 2-4 out | sort > heard
  { printf 'use %s answering\n' fiber lte; printf 'withdraw %s silent\n' fiber "$@"; } \
    | diff - heard
  diff /dev/null err
}

trap 'kill $damper 2> /dev/null || true' EXIT

check 64 200ms 700ms 17 hung
check 1024 20ms 1270ms 260 hung

# Six links are the most that fit, and a seventh is refused.
check 64 400ms 700ms 5 hung hung2 hung3 hung4
start 64 --interval 400ms --timeout 700ms a b c d e f g
wait $damper && code=0 || code=$?
[ $code -eq 2 ]
grep -q 'limit on open files.*ulimit -n 72' err

# Twelve fit if each probe times out before the next begins, however little before.
rm ./*.pids
start 64 --interval 100ms --timeout 99900us hung $(seq -f hung%g 10) lte
wait_for was_probed hung 30
kill -TERM $damper
wait $damper
wait_for none_running
diff /dev/null err
trap - EXIT
