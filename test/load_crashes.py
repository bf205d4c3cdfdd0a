#!/usr/bin/env python3
"""Crashes the real index while it's loading, both the first time and in rebuilds.

The geometry comes through a named pipe, so each load can be given the whole file, or be killed
partway. With NINDEX_CRASH_AFTER=5, the sample board needs a rebuild at +5V and another at D1.
"""
import contextlib
import fcntl
import glob
import os
import signal
import subprocess
import sys
import termios
import time
from itertools import product
from pathlib import Path

TESTDATA = Path(__file__).resolve().parent.parent / "testdata"
WHOLE = (TESTDATA / "board.geo").read_bytes()
MOVED = WHOLE.replace(b"8000", b"4000")
CRASH = None


def wait_until(is_done):
    deadline = time.monotonic() + 60
    while not is_done():
        assert time.monotonic() < deadline, Path("err").read_text()
        time.sleep(0.01)


def readers(session):
    """The planner's processes that have the pipe open."""
    found = set()
    for file in glob.glob("/proc/[0-9]*/fd/*"):
        pid = int(file.split("/")[2])
        with contextlib.suppress(OSError):  # The process has just ended, or closed that file.
            if os.getsid(pid) == session and os.path.samefile(file, "pipe"):
                found.add(pid)
    return found


def feed(planner, loads):
    pipe = None
    for geometry in loads:
        # It stays open after a crash, so that the next load can't take it for an empty file.
        pipe = pipe or open("pipe", "r+b", buffering=0)
        pipe.write(geometry or WHOLE[:len(WHOLE) // 2])
        wait_until(lambda: not any(fcntl.ioctl(pipe, termios.FIONREAD, bytes(4))))

        [index] = readers(planner.pid)
        if geometry is CRASH:
            os.kill(index, signal.SIGKILL)
            # Until its last thread has gone, it could take the next load's bytes.
            wait_until(lambda: not os.path.exists(f"/proc/{index}"))
        else:
            pipe.close()
            pipe = None
            wait_until(lambda: index not in readers(planner.pid))


def plan(job, *loads):
    """Returns the exit code and standard error. It fails unless there are exactly these loads."""
    command = [os.environ["PROGRAM"], "plan", job, "--board", "SN1", "--nets", TESTDATA / "board.nets",
               "--geometry", "pipe", "--clearance", "200", "--max-group", "4"]
    with open("err", "w") as err:
        planner = subprocess.Popen(command, env={**os.environ, "NINDEX_CRASH_AFTER": "5"},
                                   stdout=subprocess.DEVNULL, stderr=err, start_new_session=True)
    try:
        feed(planner, loads)
        return planner.wait(60), Path("err").read_text()
    finally:
        if planner.poll() is None:
            os.killpg(planner.pid, signal.SIGKILL)


def expect_whole_plan(job, *loads):
    exit_code, err = plan(job, *loads)
    assert exit_code == 0 and "gave no list for" not in err, (job, exit_code, err)
    assert err.count("killed by signal") == len(loads) - 1, (job, err)
    assert Path(job).read_bytes() == (TESTDATA / "checked.job").read_bytes(), job


def expect_no_plan(job, *loads, exit_code, message):
    actual_code, err = plan(job, *loads)
    assert actual_code == exit_code and message in err, (job, actual_code, err)
    assert not os.path.exists(job), job


if not os.path.isdir("/proc/self/fd"):
    Path(os.environ["SKIP_FILE"]).write_text("it needs /proc to find the index's process")
    sys.exit()

os.mkfifo("pipe")

expect_whole_plan("first", CRASH, WHOLE, WHOLE, WHOLE)

# The plan is the same whichever of the three loads crash, and however often.
for number, crashes in enumerate(product([0, 1, 3], repeat=3)):
    expect_whole_plan(f"mixed{number}", *(load for times in crashes for load in [CRASH] * times + [WHOLE]))

# A rebuild that crashes costs no net its list. After ten crashes in a row, the planner gives up.
expect_whole_plan("once", WHOLE, CRASH, WHOLE, WHOLE)
expect_whole_plan("both", WHOLE, CRASH, WHOLE, CRASH, WHOLE)
expect_whole_plan("three", WHOLE, *[CRASH] * 3, WHOLE, WHOLE)
expect_whole_plan("four", WHOLE, *[CRASH] * 4, WHOLE, WHOLE)
expect_whole_plan("last_load", *[CRASH] * 9, WHOLE, WHOLE, WHOLE)
expect_whole_plan("last_rebuild", WHOLE, *[CRASH] * 9, WHOLE, WHOLE)
expect_no_plan("never", *[CRASH] * 10, exit_code=2, message="couldn't be rebuilt")
expect_no_plan("lost", WHOLE, *[CRASH] * 10, exit_code=2, message="couldn't be rebuilt")

# A changed file is noticed however many rebuilds crashed before it was read.
expect_no_plan("moved", WHOLE, CRASH, MOVED, exit_code=2, message="the file changed")
expect_no_plan("moved_late", WHOLE, *[CRASH] * 4, MOVED, exit_code=2, message="the file changed")
