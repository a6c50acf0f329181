#!/usr/bin/env python3
# Tests what the built program, $PROGRAM, does about the jobs that a probe leaves running. It runs
# in an empty folder.
import os
import signal
import subprocess
import time
from pathlib import Path

from helpers import after_run_beside_good_link, is_running, lines, none_running, running, wait_for


def heard():
    return [line.split(" ", 1)[1] for line in lines("out")]


# The program gets a session of its own, so that `shut_down` can signal its whole group.
def running_fiber(script, settings):
    options = f"--half-life 15m --suppress 2000 --reuse 750 {settings}"
    return running({"fiber": script}, options, stderr=subprocess.DEVNULL, start_new_session=True)


# A probe that fails can leave a job to redial the modem.
with running_fiber("setsid sh -c 'sleep 1; touch redialed' & sleep 0.1; exit 1", "--interval 1h"):
    wait_for("the modem is redialed", Path("redialed").exists)

# A reply counts at once, though it leaves a helper that can't be killed.
for delay, timeout in [(1.2, "2s"), (0.5, "2s"), (0.05, "1s")]:
    script = f"sleep 60 & hold $!; sleep {delay}; echo >> rounds"
    with running_fiber(script, f"--timeout {timeout}"):
        wait_for("the probe exits", lambda: lines("rounds"))
        wait_for("the link is announced", heard, seconds=0.9)
        assert heard() == ["use fiber answering penalty=0"], heard()

# Leaving a job at every probe holds up neither another link nor a shutdown.
for action, script in [
    ("use", "sleep 60 & note $!"),
    ("use", "setsid sleep 60 & note $!"),
    ("withdraw", "sleep 60 & note $!; exit 1"),
    ("use", "sleep 60 & hold $!"),
]:
    with after_run_beside_good_link(action, script):
        # The last probes may have been stopped by the shutdown, but the first had exited.
        assert is_running(lines("noted")[0])
    wait_for("the jobs are cleaned up", none_running)

# A job of each kind. They all keep standard error open.
JOBS = """
sleep 60 & note $!
setsid sleep 60 & note $!
(setsid sleep 60 & note $!)
(trap '' TERM HUP; exec sleep 60) & note $!
sleep 60 & hold $!
echo >> rounds
"""


# The signal goes to the whole group, as a terminal's does.
def shut_down(damper, stop):
    os.killpg(damper.pid, stop)
    started = time.monotonic()
    assert damper.wait(10) == 0
    return time.monotonic() - started


for stop in [signal.SIGTERM, signal.SIGINT, signal.SIGHUP]:
    # A probe that exits is judged by its code, and its jobs run on and hold nothing up.
    for code in [0, 1, 137]:
        script = f"[ $(wc -l < rounds) -lt 3 ] || exit {code}{JOBS}exit {code}"
        with running_fiber(script, "--interval 200ms --timeout 1s") as damper:
            wait_for("three probes have left jobs", lambda: len(lines("rounds")) >= 3)
            time.sleep(0.3)
            assert shut_down(damper, stop) < 0.9
            time.sleep(0.2)
            assert all(map(is_running, lines("noted")))
            verdict = "use fiber answering" if code == 0 else "withdraw fiber silent"
            assert heard() == [f"{verdict} penalty=0"], heard()

    # A job also survives writing to standard error once the command has gone.
    for start in ["", "setsid"]:
        job = "while [ -e waiting ]; do sleep 0.01; done; seq 1000 >&2 && echo >> rounds"
        Path("waiting").touch()
        with running_fiber(f"{start} sh -c '{job}' & note $!", "--interval 1h") as damper:
            wait_for("the link is announced", heard)
            shut_down(damper, stop)
            Path("waiting").unlink()
            wait_for("the job finishes", lambda: lines("rounds"))

    # A probe that's stopped, by its timeout or by the shutdown, leaves nothing. It can't get out
    # of that by exiting when it's signaled.
    for timeout in ["1s", "1m"]:
        script = f"trap 'exit 0' TERM INT HUP{JOBS}wait"
        with running_fiber(script, f"--interval 1h --timeout {timeout}") as damper:
            wait_for("the probe has started its jobs", lambda: lines("rounds"))
            if timeout == "1m":
                shut_down(damper, stop)
            wait_for("the jobs are gone", none_running)
