#!/bin/sh
# Tests the built program, $PROGRAM, with the longest rows and the highest need. It runs in an empty
# folder.
set -eu
. "$(dirname "$0")/helpers.sh"
wait_seconds=50

# lte answers 20 probes, loses 60, answers 20, loses 180, and then answers the rest. Some that it
# loses hang, and leave gaps for 63 probes. The margins allow for probes that count themselves out
# of order.
cat > probe <<'END'
#!/bin/sh
[ "$1" = lte ] || exit 0
echo >> probes
count=$(wc -l < probes)
if [ $count -le 20 ] || [ $count -gt 80 -a $count -le 100 ] || [ $count -gt 280 ]; then exit 0; fi
if [ $((count % 10)) -eq 0 -a $count -le 150 ]; then exec sleep 60; fi
exit 1
END
chmod +x probe

: > out
"$PROGRAM" --probe ./probe --half-life 1h --suppress 1500 --reuse 750 \
  --interval 40ms --timeout 2520ms --fall 100 --rise lte=100 fiber lte > out &
damper=$!

# announced_after LINES PROBES: that many announcements come, and take at least that many probes.
announced_after() {
  wait_for has_lines out "$1"
  if ! has_lines probes "$2"; then echo "too soon:"; cat out; exit 1; fi
}

announced_after 3 195
announced_after 4 375
stop
printf '%s\n' 'use lte answering' 'withdraw lte silent' 'use lte answering' > expected
grep ' lte ' out | cut -d ' ' -f 2-4 | diff expected -
