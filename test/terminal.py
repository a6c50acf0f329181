#!/usr/bin/env python3
# Tests that a probe that tries to use the terminal of the built program, $PROGRAM, neither slows a
# shutdown nor makes the runtime log anything. It runs in an empty folder.
import fcntl
import os
import subprocess
import termios
from pathlib import Path

from helpers import wait_for

PROBES = [
    "read x < /dev/tty",
    "stty -echo < /dev/tty",
    "echo Password: > /dev/tty",
    "cat < /dev/tty & wait",
    "kill -TTIN $$",
    "kill -TTOU $$",
    "kill -TSTP $$",
    "kill -STOP $$",
]


def check(script, is_stopped):
    print(script, is_stopped, flush=True)
    screen, terminal = os.openpty()
    if is_stopped:
        os.write(screen, b"\x13")  # Ctrl-S

    # The probe program is the shell, so the link is played by the script of its name.
    Path("fiber").write_text(f"{script}; exit 1")
    options = "--probe /bin/sh --half-life 15m --suppress 2000 --reuse 750 --timeout 1s fiber"
    damper = subprocess.Popen(
        [os.environ["PROGRAM"], *options.split()],
        stdout=open("out", "w"),
        stderr=terminal,
        start_new_session=True,
        preexec_fn=lambda: fcntl.ioctl(terminal, termios.TIOCSCTTY, 0),
    )
    try:
        withdrawal = " withdraw fiber silent penalty=0\n"
        wait_for("the link is withdrawn", lambda: Path("out").read_text().endswith(withdrawal))

        # The last messages get 250 ms, and the rest allows for a busy machine.
        damper.terminate()
        assert damper.wait(0.9) == 0
    finally:
        damper.kill()

    # Only the shell has anything to say, and it begins with the script's name.
    os.close(terminal)
    try:
        shown = os.read(screen, 65536).decode()
    except OSError:
        shown = ""
    assert all(line.startswith("fiber: ") for line in shown.splitlines()), shown


for script in PROBES:
    for is_stopped in [True, False]:
        check(script, is_stopped)
