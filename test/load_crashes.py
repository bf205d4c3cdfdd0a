#!/usr/bin/env python3
"""Crashes the real index while it's loading, both the first time and in rebuilds.

This script holds a lease on the geometry file, which makes each load wait as it opens the file. The
load can then be given any contents, or be killed. With NINDEX_CRASH_AFTER=5, the sample board needs
a rebuild at +5V and another at D1.
"""
import contextlib
import fcntl
import os
import re
import signal
import subprocess
import sys
import time
from itertools import product
from pathlib import Path

from planner import environment, plan_command

TESTDATA = Path(__file__).resolve().parent.parent / "testdata"
WHOLE = (TESTDATA / "board.geo").read_bytes()
MOVED = WHOLE.replace(b"8000", b"4000")
CRASH = None


def wait_until(is_done):
    deadline = time.monotonic() + 60
    while not is_done():
        assert time.monotonic() < deadline, Path("err").read_text()
        time.sleep(0.01)


def take_lease(file):
    """Returns false while another process has the file open, or is opening it."""
    with contextlib.suppress(BlockingIOError):
        fcntl.fcntl(file, fcntl.F_SETLEASE, fcntl.F_WRLCK)
        return True
    return False


def loaders(session):
    """The planner's processes that are waiting for a lease."""
    pids = re.findall(r"-> LEASE +BREAKER +\w+ +(\d+)", Path("/proc/locks").read_text())
    found = set()
    for pid in map(int, pids):
        with contextlib.suppress(ProcessLookupError):
            if pid and os.getsid(pid) == session:
                found.add(pid)
    return found


def feed(planner, file, loads):
    for geometry in loads:
        wait_until(lambda: loaders(planner.pid))
        [index] = loaders(planner.pid)

        # The planner is paused until the lease is back, so that its next load can't slip past.
        planner.send_signal(signal.SIGSTOP)
        os.waitpid(planner.pid, os.WUNTRACED)
        if geometry is CRASH:
            os.kill(index, signal.SIGKILL)
        else:
            file.truncate(0)
            os.pwrite(file.fileno(), geometry, 0)
        fcntl.fcntl(file, fcntl.F_SETLEASE, fcntl.F_UNLCK)
        wait_until(lambda: take_lease(file))
        planner.send_signal(signal.SIGCONT)


def plan(job, *loads):
    """Returns the exit code and standard error. It fails unless there are exactly these loads."""
    command = plan_command(job, nets=TESTDATA / "board.nets", geometry=f"{job}.geo")
    with open(f"{job}.geo", "wb") as file, open("err", "w") as err:
        wait_until(lambda: take_lease(file))
        planner = subprocess.Popen(command, env=environment(crash_after=5),
                                   stdout=subprocess.DEVNULL, stderr=err, start_new_session=True)
        try:
            feed(planner, file, loads)
            wait_until(lambda: planner.poll() is not None or loaders(planner.pid))
            assert planner.returncode is not None, (job, "there was another load")
            return planner.returncode, Path("err").read_text()
        finally:
            if planner.poll() is None:
                os.killpg(planner.pid, signal.SIGKILL)


def expect_whole_plan(job, *loads):
    exit_code, err = plan(job, *loads)
    assert exit_code == 0 and "gave no list for" not in err, (job, exit_code, err)
    assert err.count("killed by signal") == 2 + loads.count(CRASH), (job, err)
    assert Path(job).read_bytes() == (TESTDATA / "current_format.job").read_bytes(), job


def expect_no_plan(job, *loads, exit_code, message):
    actual_code, err = plan(job, *loads)
    assert actual_code == exit_code and message in err, (job, actual_code, err)
    assert not os.path.exists(job), job


if not os.path.exists("/proc/locks"):
    Path(os.environ["SKIP_FILE"]).write_text("it needs Linux's leases to hold up the index's loads")
    sys.exit()

signal.signal(signal.SIGIO, signal.SIG_IGN)  # A lease's holder gets this when someone has to wait.

expect_whole_plan("first", CRASH, WHOLE, WHOLE, WHOLE)

# The plan is the same whichever of the three loads crash, and however often.
for number, crashes in enumerate(product([0, 1, 3], repeat=3)):
    expect_whole_plan(f"mixed{number}", *(load for times in crashes for load in [CRASH] * times + [WHOLE]))

# A rebuild that crashes costs no net its list. After ten crashes in a row, the planner gives up.
expect_whole_plan("once", WHOLE, CRASH, WHOLE, WHOLE)
expect_whole_plan("both", WHOLE, CRASH, WHOLE, CRASH, WHOLE)
expect_whole_plan("three", WHOLE, *[CRASH] * 3, WHOLE, WHOLE)
expect_whole_plan("four", WHOLE, *[CRASH] * 4, WHOLE, WHOLE)
expect_whole_plan("last_load", *[CRASH] * 9, WHOLE, WHOLE, WHOLE)
expect_whole_plan("last_rebuild", WHOLE, *[CRASH] * 9, WHOLE, WHOLE)
expect_no_plan("never", *[CRASH] * 10, exit_code=2, message="couldn't be rebuilt")
expect_no_plan("lost", WHOLE, *[CRASH] * 10, exit_code=2, message="couldn't be rebuilt")

# A changed file is noticed however many rebuilds crashed before it was read.
expect_no_plan("moved", WHOLE, CRASH, MOVED, exit_code=2, message="the file changed")
expect_no_plan("moved_late", WHOLE, *[CRASH] * 4, MOVED, exit_code=2, message="the file changed")

# A rebuild doesn't use a file that has lost its end, as one does while it's being written again.
expect_whole_plan("rewritten", WHOLE, WHOLE.removesuffix(b"end\n"), WHOLE, WHOLE)

# No plan is made from two different boards, or once the file is no longer accepted.
expect_no_plan("changed", WHOLE, MOVED, exit_code=2,
               message="changed.geo: the file changed while the board was being planned")
expect_no_plan("spoiled", WHOLE, *[(TESTDATA / "board.nets").read_bytes()] * 10, exit_code=2,
               message="spoiled.geo: the neighbour index crashed, and couldn't be rebuilt from this file, which has changed")
