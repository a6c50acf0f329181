# What the Python scripts share: waiting, and probes that leave processes behind or can't be killed.
import ctypes
import functools
import os
import signal
import subprocess
import time
from contextlib import contextmanager
from pathlib import Path

# A probe's script can call these. `note` records a process, and `hold` also makes it outlast a
# kill, as it would under sudo or on a dead mount.
PROBE_HELPERS = """
note() { echo $1 >> noted; }
hold() { note $1; : > to_hold.$1; while [ -e to_hold.$1 ]; do sleep 0.01; done; }
"""

PTRACE_SEIZE = 0x4206
libc = ctypes.CDLL(None)


def lines(name):
    return Path(name).read_text().splitlines()


# A probe's `hold` returns only while a script is waiting here.
def wait_for(what, is_true, seconds=10):
    deadline = time.monotonic() + seconds
    while not is_true():
        assert time.monotonic() < deadline, f"still not true: {what}"
        hold_those_asking()
        time.sleep(0.01)


# Without ptrace, the process stays killable, and the script is reported as skipped.
def hold_those_asking():
    for request in Path().glob("to_hold.*"):
        if trace(int(request.suffix[1:])):
            request.unlink()
        elif not can_trace():
            Path(os.environ["SKIP_FILE"]).write_text("unkillable processes need ptrace")
            request.unlink()


# Once a process is traced, its parent can't see it end until the tracer has, and we never look.
def trace(pid):
    return libc.ptrace(PTRACE_SEIZE, pid, None, None) == 0


@functools.cache
def can_trace():
    with subprocess.Popen(["sleep", "60"]) as child:
        is_traced = trace(child.pid)
        child.kill()
    return is_traced


def is_running(pid):
    try:
        return Path(f"/proc/{pid}/stat").read_text().split()[2] != "Z"
    except OSError:
        return False


def none_running():
    return not any(map(is_running, lines("noted")))


# Runs the program, and afterward kills it and every process that was noted. `scripts` has a script
# for each link's name, which the shell runs as its probe. A script can count its runs in `rounds`.
@contextmanager
def running(scripts, options, **popen_options):
    print(options, scripts, flush=True)
    for link, script in scripts.items():
        Path(link).write_text(PROBE_HELPERS + script)
    for name in ["noted", "rounds"]:
        Path(name).write_text("")
    for request in Path().glob("to_hold.*"):
        request.unlink()

    command = [os.environ["PROGRAM"], "--probe", "/bin/sh", *options.split(), *scripts]
    damper = subprocess.Popen(command, stdout=open("out", "w"), **popen_options)
    try:
        yield damper
    finally:
        damper.kill()
        damper.wait()
        for pid in filter(is_running, lines("noted")):
            libc.kill(int(pid), signal.SIGKILL)


def full_pipe():
    _, pipe = os.pipe()
    os.set_blocking(pipe, False)
    os.write(pipe, bytes(1 << 20))
    os.set_blocking(pipe, True)
    return pipe


# Checks that the link that `script` plays gets this action, that a good link is probed at its pace
# meanwhile, and that a shutdown is clean, all while standard error is a full pipe. The caller's
# block then sees what the probes have left running.
@contextmanager
def after_run_beside_good_link(action, script):
    def heard():
        return sorted(line.split()[1:3] for line in lines("out"))

    timeout = "3s" if action == "use" else "1s"
    options = f"--half-life 1m --suppress 1500 --reuse 750 --interval 50ms --timeout {timeout}"
    scripts = {"unruly": script, "good": "echo >> rounds"}
    with running(scripts, options, stderr=full_pipe()) as damper:
        wait_for("both links are announced", lambda: len(heard()) >= 2)
        rounds = len(lines("rounds"))
        wait_for("the good link is probed", lambda: len(lines("rounds")) >= rounds + 20)
        damper.terminate()

        # The runtime gives up on what it can't kill after a second.
        assert damper.wait(2.9 if "hold" in script else 1.9) == 0
        assert heard() == sorted([[action, "unruly"], ["use", "good"]]), heard()
        yield
