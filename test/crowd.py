#!/usr/bin/env python3
# Tests that the built program, $PROGRAM, hands over in time and stops cleanly with the most links
# that it accepts, at the default pace. It runs in an empty folder.
import bisect
import os
import resource
import subprocess
import time
from pathlib import Path

from helpers import wait_for

_, most_files = resource.getrlimit(resource.RLIMIT_NOFILE)
resource.setrlimit(resource.RLIMIT_NOFILE, (most_files, most_files))


def command(probe, ordinary):
    options = f"--probe {probe} --half-life 1h --suppress 1500 --reuse 750 --standby lte lte"
    return [os.environ["PROGRAM"], *options.split(), *(f"g{i}" for i in range(ordinary))]


def is_refused(ordinary):
    run = subprocess.run(command("./missing", ordinary), capture_output=True, text=True)
    return "can't probe" not in run.stderr


def routes():
    heard = [line.split() for line in Path("out").read_text().split("\n")[:-1]]
    return {link: action for _, action, link, *_ in heard}


def wait_for_routes(in_use, withdrawn):
    expected = dict.fromkeys(in_use, "use") | dict.fromkeys(withdrawn, "withdraw")

    # That's an interval and a timeout, and 3 s for a busy machine.
    wait_for(f"{len(expected)} links have their routes", lambda: routes() == expected, seconds=10)


most = bisect.bisect_left(range(5000), True, lo=1, key=is_refused) - 1
links = [f"g{i}" for i in range(most)]
Path("probe").write_text('#!/bin/sh\n[ "$1" = lte ] || [ ! -e outage ] || exec sleep 60\n')
Path("probe").chmod(0o755)
damper = subprocess.Popen(command("./probe", most), stdout=open("out", "w"))
try:
    wait_for_routes(in_use=links, withdrawn=["lte"])
    Path("outage").touch()
    wait_for_routes(in_use=["lte"], withdrawn=links)

    # By then the next round's probes are hanging.
    time.sleep(3.5)
    damper.terminate()
    assert damper.wait(3) == 0
finally:
    damper.kill()
