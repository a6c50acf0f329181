#!/usr/bin/env python3
# Tests that whatever a probe does, the built program, $PROGRAM, judges it by how it ends, keeps
# probing another link at its pace, stops cleanly, and leaves nothing running of a probe that was
# killed. Standard error is a full pipe throughout. It runs in an empty folder.
from helpers import after_run_beside_good_link, none_running, wait_for

# What should be announced, and what the probe does.
PROBES = [
    ("use", "head -c 2000000 /dev/zero >&2"),
    ("withdraw", "sleep 60 & note $!; kill -KILL $$"),
    ("withdraw", "note $$; exec sleep 60"),
    ("withdraw", "note $$; kill -STOP $$"),
    ("withdraw", "trap '' TERM; setsid sleep 60 & note $!; wait"),
    ("withdraw", "hold $$; exec sleep 60"),
    ("withdraw", "setsid sleep 60 & hold $!; wait"),
]

for action, script in PROBES:
    with after_run_beside_good_link(action, script):
        wait_for("the probes are gone", none_running)
