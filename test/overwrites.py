#!/usr/bin/env python3
"""Overwrites the geometry while the real index is reading it."""
import ctypes
import os
import random
import select
import subprocess
import sys
import time
from pathlib import Path

from planner import environment, plan_command

IN_ACCESS = 1


def row(pads, y):
    """The even pads come first, so a mix of two rows has lost most of its pairs."""
    order = [*range(0, pads, 2), *range(1, pads, 2)]
    return "".join(f"round N{pad} 1 {pad * 300} {y} 100\n" for pad in order).encode() + b"end\n"


def in_place(contents):
    with open("g", "r+b") as file:
        file.write(contents)


def keeping_its_time(contents):
    in_place(contents)
    os.utime("g", (0, 0))


def from_empty(contents):
    Path("g").write_bytes(contents)


def by_renaming(contents):
    Path("new").write_bytes(contents)
    os.rename("new", "g")


def stalling_from_empty(contents):
    from_empty(contents[:len(contents) // 3])


def stalling_from_the_end(contents):
    with open("g", "r+b") as file:
        file.seek(len(contents) * 2 // 3)
        file.write(contents[file.tell():])


def check_overwrite(pads, old, new, write, delay=0, crash_after=""):
    """Starts to write `delay` seconds after the index has first read something. Either the plan is
    whole, or it's refused because the file changed."""
    Path("nets").write_text("".join(f"N{pad}\n" for pad in range(pads)))
    Path("g").write_bytes(old)
    os.utime("g", (0, 0))
    reads = libc.inotify_init()
    assert libc.inotify_add_watch(reads, b"g", IN_ACCESS) >= 0
    with subprocess.Popen(plan_command("job", geometry="g"), env=environment(crash_after),
                          stdout=subprocess.PIPE, stderr=subprocess.PIPE, text=True) as planner:
        assert select.select([reads], [], [], 60)[0], "the geometry was never read"
        time.sleep(delay)
        write(new)
        out, err = planner.communicate()
    os.close(reads)

    outcome = (write.__name__, len(new) - len(old), delay, crash_after, planner.returncode, out, err)
    if planner.returncode == 0:
        assert out.endswith(f" for {pads - 1:,} pairs of nets\n"), outcome
        os.remove("job")
    else:
        assert (planner.returncode, out) == (2, "") and "changed" in err, outcome
        assert not os.path.exists("job"), outcome


libc = ctypes.CDLL(None)
if not hasattr(libc, "inotify_init"):
    Path(os.environ["SKIP_FILE"]).write_text("it needs Linux's inotify to see when the index reads")
    sys.exit()

check_overwrite(300_000, row(300_000, 1000), row(300_000, 9000), in_place)

# The new file's lines may be longer or shorter, so a mix may be malformed. The write may land in
# the first load or after it, and the index may be rebuilt from whatever the writer has left.
PADS = 50_000
rng = random.Random(1)
old = row(PADS, 1000)
for write in (in_place, keeping_its_time, from_empty, by_renaming, stalling_from_empty, stalling_from_the_end):
    for y in (900, 9000, 90_000):
        for delay, crash_after in ((0, ""), (rng.uniform(0, 0.05), ""), (rng.uniform(0, 0.5), PADS // 2)):
            check_overwrite(PADS, old, row(PADS, y), write, delay, crash_after)
