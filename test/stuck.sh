#!/bin/sh
# Tests that the built program, $PROGRAM, keeps working and stops cleanly while things are stuck.
# It runs in an empty folder.
set -eu
. "$(dirname "$0")/helpers.sh"
wait_seconds=30

cat > probe <<'END'
#!/bin/sh
echo $$ >> "$1.pids"
case $1 in hung*) exec sleep 120 ;; esac
END
chmod +x probe

start() {
  "$PROGRAM" --probe ./probe --half-life 1m --suppress 1500 --reuse 750 "$@" &
  damper=$!
}

# A hundred hung probes don't hold up the link that's listed last, and none outlives the program.
start --interval 1h --timeout 1h $(seq -f hung%g 100) good > out
wait_for grep -q 'use good answering' out
wait_for was_probed hung100 1
stop
wait_for none_running
[ "$(wc -l < out)" -eq 1 ]

# Probes go on, and a signal still works, while the output is a full pipe that nobody reads.
rm ./*.pids
mkfifo pipe
exec 3<> pipe
timeout 1 cat /dev/zero >&3 || true
start --interval 50ms good > pipe
wait_for was_probed good 10
stop

# A reader takes some of many waiting announcements, and stalls again. It gets only whole lines.
rm ./*.pids
start --interval 1h $(seq -f good%0200g 200) good > pipe
wait_for was_probed good 1
sleep 0.5
head -c 20000 <&3 > /dev/null
sleep 0.5
stop
exec 4< pipe 3<&-
tr -d '\0' <&4 > out
[ "$(tail -c 11 out)" = ' penalty=0' ]
