#!/usr/bin/env python3
# Tests what the built program, $PROGRAM, does about the jobs that a probe leaves running. It runs
# in an empty folder.
import ctypes
import os
import signal
import subprocess
import time
from contextlib import contextmanager
from pathlib import Path

# `note` records a job, and `hold` also makes it outlast a kill, as it would under sudo.
HELPERS = """
note() { echo $1 >> jobs; }
hold() { note $1; echo $1 >> to_hold; until [ -e held.$1 ]; do sleep 0.01; done; }
"""

PTRACE_SEIZE = 0x4206
libc = ctypes.CDLL(None)


# Once a process is traced, its parent can't see it end until the tracer has, and we never look.
def hold_those_asking():
    for pid in lines("to_hold"):
        if not Path(f"held.{pid}").exists():
            if libc.ptrace(PTRACE_SEIZE, int(pid), None, None) != 0:
                Path(os.environ["SKIP_FILE"]).write_text("unkillable jobs need ptrace")
            Path(f"held.{pid}").touch()


def lines(name):
    return Path(name).read_text().splitlines()


def wait_for(what, is_true, seconds=10):
    deadline = time.monotonic() + seconds
    while not is_true():
        assert time.monotonic() < deadline, f"still not true: {what}"
        hold_those_asking()
        time.sleep(0.01)


def is_running(pid):
    try:
        return Path(f"/proc/{pid}/stat").read_text().split()[2] != "Z"
    except OSError:
        return False


def heard():
    return [line.split(" ", 1)[1] for line in lines("out")]


# The probe program is the shell, so the link is played by the script of its name.
@contextmanager
def running(script, settings):
    print(settings, script, flush=True)
    Path("fiber").write_text(HELPERS + script)
    for name in ["jobs", "to_hold", "rounds"]:
        Path(name).write_text("")

    options = f"--probe /bin/sh --half-life 15m --suppress 2000 --reuse 750 {settings} fiber"
    command = [os.environ["PROGRAM"], *options.split()]
    damper = subprocess.Popen(
        command, stdout=open("out", "w"), stderr=subprocess.DEVNULL, start_new_session=True
    )
    try:
        yield damper
    finally:
        damper.kill()
        damper.wait()
        for pid in filter(is_running, lines("jobs")):
            libc.kill(int(pid), signal.SIGKILL)


# A probe that fails can leave a job to redial the modem.
with running("setsid sh -c 'sleep 1; touch redialed' & sleep 0.1; exit 1", "--interval 1h"):
    wait_for("the modem is redialed", Path("redialed").exists)

# A reply counts at once, though it leaves a helper that can't be killed.
for delay, timeout in [(1.2, "2s"), (0.5, "2s"), (0.05, "1s")]:
    with running(f"sleep 60 & hold $!; sleep {delay}; echo >> rounds", f"--timeout {timeout}"):
        wait_for("the probe exits", lambda: lines("rounds"))
        wait_for("the link is announced", heard, seconds=0.9)
        assert heard() == ["use fiber answering penalty=0"], heard()

# A job of each kind. They all keep standard error open.
JOBS = """
sleep 60 & note $!
setsid sleep 60 & note $!
(setsid sleep 60 & note $!)
(trap '' TERM HUP; exec sleep 60) & note $!
sleep 60 & hold $!
echo >> rounds
"""


# The signal goes to the whole group, as a terminal's does.
def shut_down(damper, stop):
    os.killpg(damper.pid, stop)
    started = time.monotonic()
    assert damper.wait(10) == 0
    return time.monotonic() - started


for stop in [signal.SIGTERM, signal.SIGINT, signal.SIGHUP]:
    # A probe that exits is judged by its code, and its jobs run on and hold nothing up.
    for code in [0, 1, 137]:
        script = f"[ $(wc -l < rounds) -lt 3 ] || exit {code}{JOBS}exit {code}"
        with running(script, "--interval 200ms --timeout 1s") as damper:
            wait_for("three probes have left jobs", lambda: len(lines("rounds")) >= 3)
            time.sleep(0.3)
            assert shut_down(damper, stop) < 0.9
            time.sleep(0.2)
            assert all(map(is_running, lines("jobs")))
            verdict = "use fiber answering" if code == 0 else "withdraw fiber silent"
            assert heard() == [f"{verdict} penalty=0"], heard()

    # A job also survives writing to standard error once the command has gone.
    for start in ["", "setsid"]:
        job = "while [ -e waiting ]; do sleep 0.01; done; seq 1000 >&2 && echo >> rounds"
        Path("waiting").touch()
        with running(f"{start} sh -c '{job}' & note $!", "--interval 1h") as damper:
            wait_for("the link is announced", heard)
            shut_down(damper, stop)
            Path("waiting").unlink()
            wait_for("the job finishes", lambda: lines("rounds"))

    # A probe that's stopped, by its timeout or by the shutdown, leaves nothing. It can't get out
    # of that by exiting when it's signaled.
    for timeout in ["1s", "1m"]:
        script = f"trap 'exit 0' TERM INT HUP{JOBS}wait"
        with running(script, f"--interval 1h --timeout {timeout}") as damper:
            wait_for("the probe has started its jobs", lambda: lines("rounds"))
            if timeout == "1m":
                shut_down(damper, stop)
            wait_for("the jobs are gone", lambda: not any(map(is_running, lines("jobs"))))
