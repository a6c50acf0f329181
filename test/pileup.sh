#!/bin/sh
# Tests that hung probes don't use up the open files of the built program, $PROGRAM, so that other
# links are still probed. It runs in an empty folder.
set -eu
. "$(dirname "$0")/helpers.sh"

cat > probe <<'END'
#!/bin/sh
case $1 in hung*) echo $$ >> "$1.pids"; exec sleep 120 ;; esac
[ -e "$1.up" ]
END
chmod +x probe

# start FILES ARGUMENT...
start() {
  (
    ulimit -n "$1"
    shift
    exec "$PROGRAM" --probe ./probe --half-life 1m --suppress 1500 --reuse 750 "$@"
  ) > out 2> err &
  damper=$!
}

# check FILES INTERVAL TIMEOUT PROBES LINK...: fiber goes down after `hung` has had that many
# probes, which is more than there are files for.
check() {
  files=$1 interval=$2 timeout=$3 probes=$4
  shift 4
  rm -f ./*.pids
  touch fiber.up lte.up
  start "$files" --interval "$interval" --timeout "$timeout" "$@" fiber lte
  wait_for grep -q 'use fiber' out
  wait_for was_probed hung "$probes"
  rm fiber.up
  wait_for grep -q 'withdraw fiber' out
  stop
  wait_for none_running
  cut -d ' ' -f 2-4 out | sort > heard
  { printf 'use %s answering\n' fiber lte; printf 'withdraw %s silent\n' fiber "$@"; } \
    | diff - heard
  diff /dev/null err
}

check 64 200ms 700ms 17 hung
check 1024 20ms 1270ms 260 hung

# Six links are the most that fit, and a seventh is refused.
check 64 400ms 700ms 5 hung hung2 hung3 hung4
start 64 --interval 400ms --timeout 700ms a b c d e f g
wait $damper && code=0 || code=$?
[ $code -eq 2 ]
grep -q 'limit on open files.*ulimit -n 72' err

# Twelve fit if each probe times out before the next begins, however little before.
rm ./*.pids
start 64 --interval 100ms --timeout 99900us hung $(seq -f hung%g 10) lte
wait_for was_probed hung 30
stop
wait_for none_running
diff /dev/null err
