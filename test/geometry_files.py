#!/usr/bin/env python3
"""Tries the built program on geometry files that mustn't be planned from, and on some that may."""
import os
import subprocess
from pathlib import Path

PADS = b"round A all 0 0 300\nround B all 450 0 300\nround C all 5000 0 300\n"
TRACK_B = b"track B 2 0 2000 5000 2000 100\n"
TRACK_C = b"track C 2 0 2250 5000 2250 100\n"
WHOLE = PADS + TRACK_B + TRACK_C + b"end\n"


def plan(geometry, **streams):
    """Returns the summary and the job, as bytes, or else the message of a refusal, which has to
    leave nothing behind."""
    before = set(os.listdir())
    done = subprocess.run([os.environ["PROGRAM"], "plan", "job", "--board", "SN1", "--nets", "nets",
                           "--geometry", geometry, "--clearance", "200", "--max-group", "4"],
                          capture_output=True, timeout=30, **streams)
    if done.returncode == 0:
        job = Path("job").read_bytes()
        os.remove("job")
        return done.stdout + job
    assert (done.returncode, done.stdout, set(os.listdir())) == (2, b"", before), done
    return done.stderr.decode(errors="replace")


def plan_from(contents):
    Path("b.geo").write_bytes(contents)
    return plan("b.geo")


def expect_refusal(outcome, *words):
    assert isinstance(outcome, str) and all(word in outcome for word in words), (outcome, words)


def expect_job(outcome, summary):
    assert isinstance(outcome, bytes) and outcome.startswith(summary), (outcome, summary)


def check_end_line():
    # Every net has copper, but the track that brings C near B is lost.
    expect_refusal(plan_from(PADS + TRACK_B), "b.geo: ", "incomplete")

    # C has no copper, but that's only reported of a whole file.
    without_c = b"round A all 0 0 300\nround B all 450 0 300\n"
    expect_refusal(plan_from(without_c + b"# end\n"), "b.geo: ", "incomplete")
    expect_refusal(plan_from(without_c + b"end\n"), "b.geo: net C: it has no copper")

    for not_the_end in (b"END", b"End", b"en", b"ends", b"end end", b"end # done", b"end#", b"end\0"):
        expect_refusal(plan_from(PADS + not_the_end + b"\n"), "b.geo: line 4: ")
    for extra in (b"end", b"x", b"\0", TRACK_B + TRACK_C + b"end\n"):
        expect_refusal(plan_from(PADS + b"end\n" + extra), "b.geo: line 5: ")
        expect_refusal(plan_from(PADS + b"end\n\n # fine\n" + extra), "b.geo: line 7: ")


def check_every_cut(through_end, after_end, summary):
    """Cuts a file at each byte. Until its end line is whole it's refused, and then it gives the
    same job as the whole file."""
    whole = through_end + after_end
    for size in range(len(through_end)):
        outcome = plan_from(whole[:size])
        assert isinstance(outcome, str), f"a job was planned from {whole[:size]}"
        *lines, last_line = whole[:size].split(b"\n")
        if not (last_line and f"b.geo: line {len(lines) + 1}: " in outcome):
            expect_refusal(outcome, "b.geo: ", "incomplete")

    job = plan_from(whole)
    expect_job(job, summary)
    for size in range(len(through_end), len(whole)):
        assert plan_from(whole[:size]) == job, whole[:size]


def check_pipes():
    expect_refusal(plan("/dev/stdin", input=WHOLE), "/dev/stdin: ", "regular")
    os.mkfifo("pipe")
    expect_refusal(plan("pipe"), "pipe: ", "regular")


def check_names():
    name = os.fsdecode(b"caf\xe9.geo")
    Path(name).write_bytes(WHOLE)
    expect_refusal(plan(name), ".geo: ", "name", "UTF-8")


Path("nets").write_text("A\nB\nC\n")
check_every_cut(PADS + TRACK_B + TRACK_C + b"end", b"\n\n# exported in full\n",
                b"SN1: planned 1 test for 2 pairs of nets\n")
check_end_line()
check_pipes()
check_names()

# Here a cut can leave the word as the last one of a comment or a shape, or make a pad too small.
Path("nets").write_text("GND\nend\n")
check_every_cut(b"\xef\xbb\xbfround GND 1 0 0 300\r\nround end 1 9000 0 300\r\n# end of the pads\r\n\r\n"
                b"rect end 2 0 0 10 10\r\nround end 1 450 0 300\r\n\t end", b" \r\n# end\r\n",
                b"SN1: planned 1 test for 1 pair of nets\n")
expect_job(plan_from(b"round end 1 0 0 300\r\nround GND 1 450 0 300\r\n  end "),
           b"SN1: planned 1 test for 1 pair of nets\n")
