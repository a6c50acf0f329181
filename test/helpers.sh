# What the shell scripts share. Each sends the program's announcements to the file `out`, and keeps
# its process id in $damper while it runs.

damper=
trap 'kill $damper 2> /dev/null || true' EXIT

# A shutdown that's held up ends by the signal after five seconds, and then `wait` fails.
stop() {
  kill -TERM $damper
  wait $damper
  damper=
}

# A script whose steps take longer may raise this.
wait_seconds=20

# wait_for TEST...: waits for the test to pass, and fails the script if it doesn't in time.
wait_for() {
  for _ in $(seq $((wait_seconds * 20))); do
    if "$@"; then return; fi
    sleep 0.05
  done
  echo "still not true: $*"
  cat out
  if [ -e err ]; then head -n 5 err; fi
  exit 1
}

# has_lines FILE COUNT: whether it has at least that many.
has_lines() { [ -e "$1" ] && [ "$(wc -l < "$1")" -ge "$2" ]; }

# was_probed LINK COUNT: this and none_running need each probe to add a process id to LINK.pids.
was_probed() { has_lines "$1.pids" "$2"; }

none_running() {
  for pid in $(cat ./*.pids); do
    if kill -0 "$pid" 2> /dev/null; then return 1; fi
  done
}

# play LINK TEXT: replaces the file of that name in one step, so that no probe reads half of it.
play() { echo "$2" > new; mv new "$1"; }
