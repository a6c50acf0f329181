#!/usr/bin/env python3
# Tests that the built program, $PROGRAM, blames no link for being stopped and continued. It runs in
# an empty folder.
import fcntl
import os
import random
import signal
import subprocess
import threading
import time
from pathlib import Path


# Returns the announcements of a run in which `play` is given a function that pauses it.
def heard(settings, play):
    options = f"--half-life 15m --suppress 2000 --reuse 750 {settings}"
    damper = subprocess.Popen([os.environ["PROGRAM"], *options.split()], stdout=open("out", "w"))

    def pause(seconds):
        damper.send_signal(signal.SIGSTOP)
        time.sleep(seconds)
        damper.send_signal(signal.SIGCONT)

    try:
        play(pause)
        time.sleep(1)
        damper.terminate()
        assert damper.wait(10) == 0
    finally:
        damper.kill()

    return sorted(" ".join(line.split()[1:3]) for line in open("out"))


def at_random(pause):
    for _ in range(100):
        time.sleep(random.uniform(0, 0.04))
        pause(0.3)


lines = heard("--probe /bin/true --interval 20ms --timeout 200ms a b c", at_random)
assert lines == ["use a", "use b", "use c"], lines


# Many replies come in time, during a pause that begins late in the timeout and outlasts it.
def while_replying(pause):
    time.sleep(4.6)
    threading.Timer(0.1, lock.close).start()
    pause(1.5)


lock = open("lock", "w")
fcntl.flock(lock, fcntl.LOCK_EX)
Path("probe").write_text("#!/bin/sh\nexec flock --shared lock true\n")
Path("probe").chmod(0o755)
links = sorted(f"link{i}" for i in range(100))
lines = heard(f"--probe ./probe --interval 1m --timeout 5s {' '.join(links)}", while_replying)
assert lines == [f"use {link}" for link in links], lines
