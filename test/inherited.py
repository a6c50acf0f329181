#!/usr/bin/env python3
# Tests that the built program, $PROGRAM, counts the files that it inherits against its limit, so
# that hung probes can't keep a dead link in use. It runs in an empty folder.
import os
import re
import resource
import subprocess
import threading
import time
from pathlib import Path

Path("probe").write_text("""#!/bin/sh
case $1 in hung*) exec sleep 120 ;; esac
[ -e "$1.up" ]
""")
Path("probe").chmod(0o755)

# They have the lowest numbers, as a careless parent's would.
SPARE_FILES = [os.open("/dev/null", os.O_RDONLY) for _ in range(200)]


def start(limit, inherited, settings):
    Path("fiber.up").touch()
    options = f"--probe ./probe --half-life 15m --suppress 2000 --reuse 750 {settings} fiber"
    return subprocess.Popen(
        [os.environ["PROGRAM"], *options.split()],
        stdout=subprocess.PIPE,  # It holds the most files of its own when these are pipes.
        stderr=subprocess.PIPE,
        text=True,
        pass_fds=SPARE_FILES[:inherited],
        preexec_fn=lambda: resource.setrlimit(resource.RLIMIT_NOFILE, (limit, limit)),
    )


# Returns the limit that the refusal asks for.
def expect_refused(limit, inherited, settings):
    damper = start(limit, inherited, settings)
    try:
        out, err = damper.communicate(timeout=10)
    finally:
        damper.kill()

    assert (damper.returncode, out) == (2, ""), (damper.returncode, out, err)
    return int(re.search(r"`ulimit -n (\d+)` would do", err)[1])


# Fiber dies once the other links have all their hung probes running.
def expect_fiber_withdrawn(limit, inherited, settings):
    damper = start(limit, inherited, settings)
    watchdog = threading.Timer(20, damper.kill)
    watchdog.start()
    heard = []
    for line in damper.stdout:
        heard.append(line.split()[1:3])
        if heard[-1] == ["withdraw", "hung1"]:
            time.sleep(0.5)
            Path("fiber.up").unlink()
        elif heard[-1] == ["withdraw", "fiber"]:
            damper.terminate()

    watchdog.cancel()
    assert (damper.stderr.read(), damper.wait()) == ("", 0)
    assert [action for action, link in heard if link == "fiber"] == ["use", "withdraw"], heard


TWO_HUNG = "--interval 200ms --timeout 700ms hung1 hung2"
expect_fiber_withdrawn(64, 0, TWO_HUNG)
expect_refused(64, 32, TWO_HUNG)

# Whatever is inherited, the limit that it asks for is the lowest that it accepts, and is enough.
MANY_HUNG = "--interval 500ms --timeout 499ms " + " ".join(f"hung{i}" for i in range(10))
for inherited in [0, 2, 3, 32, 200]:
    for settings in [TWO_HUNG, MANY_HUNG]:
        print(inherited, settings, flush=True)
        enough = expect_refused(inherited + 20, inherited, settings)
        assert expect_refused(enough - 1, inherited, settings) == enough
        expect_fiber_withdrawn(enough, inherited, settings)

# With too few files left even to count them, it still names a limit that's enough.
expect_fiber_withdrawn(expect_refused(41, 32, TWO_HUNG), 32, TWO_HUNG)
