#!/usr/bin/env python3
# Tests that whatever a probe does, the built program, $PROGRAM, judges it by how it ends, keeps
# probing another link at its pace, stops cleanly, and leaves nothing running of a probe that was
# killed. Standard error is a full pipe throughout. It runs in an empty folder.
import ctypes
import os
import signal
import subprocess
import time
from pathlib import Path

# What a probe does, and what should be announced. `note` records a process, and `hold` makes one
# outlast a kill, as it would under sudo or on a dead mount.
LEAVE_A_JOB = [
    ("use", "sleep 60 & note $!"),
    ("use", "setsid sleep 60 & note $!"),
    ("withdraw", "sleep 60 & note $!; exit 1"),
    ("use", "sleep 60 & hold $!"),
]

LEAVE_NOTHING = [
    ("use", "head -c 2000000 /dev/zero >&2"),
    ("withdraw", "sleep 60 & note $!; kill -KILL $$"),
    ("withdraw", "note $$; exec sleep 60"),
    ("withdraw", "note $$; kill -STOP $$"),
    ("withdraw", "trap '' TERM; setsid sleep 60 & note $!; wait"),
    ("withdraw", "hold $$; exec sleep 60"),
    ("withdraw", "setsid sleep 60 & hold $!; wait"),
]

HELPERS = """
note() { echo $1 >> pids; }
hold() { note $1; echo $1 >> to_hold; until [ -e held.$1 ]; do sleep 0.01; done; }
"""

PTRACE_SEIZE = 0x4206
libc = ctypes.CDLL(None)


# Once a process is traced, its parent can't see it end until the tracer has, and we never look.
def trace(pid):
    return libc.ptrace(PTRACE_SEIZE, pid, None, None) == 0


def can_trace():
    with subprocess.Popen(["sleep", "60"]) as child:
        is_traced = trace(child.pid)
        child.kill()
    return is_traced


def hold_those_asking():
    for pid in lines("to_hold"):
        if trace(int(pid)):
            Path(f"held.{pid}").touch()


def lines(name):
    return Path(name).read_text().splitlines()


def wait_for(what, is_true):
    deadline = time.monotonic() + 10
    while not is_true():
        assert time.monotonic() < deadline, f"still not true: {what}"
        hold_those_asking()
        time.sleep(0.01)


def is_running(pid):
    try:
        return Path(f"/proc/{pid}/stat").read_text().split()[2] != "Z"
    except OSError:
        return False


def full_pipe():
    _, pipe = os.pipe()
    os.set_blocking(pipe, False)
    os.write(pipe, bytes(1 << 20))
    os.set_blocking(pipe, True)
    return pipe


def heard():
    return sorted(line.split()[1:3] for line in lines("out"))


def check(action, script):
    print(script, flush=True)
    Path("good").write_text("echo >> rounds")
    Path("unruly").write_text(HELPERS + script)
    for name in ["rounds", "pids", "to_hold"]:
        Path(name).write_text("")

    # The probe program is the shell, so each link is played by the script of its name.
    timeout = "3s" if action == "use" else "1s"
    options = f"--half-life 1m --suppress 1500 --reuse 750 --interval 50ms --timeout {timeout}"
    command = [os.environ["PROGRAM"], "--probe", "/bin/sh", *options.split(), "unruly", "good"]
    damper = subprocess.Popen(command, stdout=open("out", "w"), stderr=full_pipe())
    try:
        wait_for("both links are announced", lambda: len(heard()) >= 2)
        rounds = len(lines("rounds"))
        wait_for("the good link is probed", lambda: len(lines("rounds")) >= rounds + 20)
        damper.terminate()

        # The runtime gives up on what it can't kill after a second.
        assert damper.wait(2.9 if "hold" in script else 1.9) == 0
    finally:
        damper.kill()

    assert heard() == sorted([[action, "unruly"], ["use", "good"]]), heard()
    if (action, script) in LEAVE_A_JOB:
        # The last probes may have been stopped by the shutdown, but the first had exited.
        assert is_running(lines("pids")[0])
        for pid in filter(is_running, lines("pids")):
            libc.kill(int(pid), signal.SIGKILL)

    wait_for("the probes are gone", lambda: not any(map(is_running, lines("pids"))))


for action, script in LEAVE_A_JOB + LEAVE_NOTHING:
    if "hold" in script and not can_trace():
        Path(os.environ["SKIP_FILE"]).write_text("unkillable probes need ptrace")
        continue
    check(action, script)
