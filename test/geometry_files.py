#!/usr/bin/env python3
"""Tries the built program on geometry files that mustn't be planned from, and on some that may."""
import os
import socket
import subprocess
import tempfile
from pathlib import Path

from planner import plan_command

NETS = "A\nB\nC\n"
PADS = b"round A all 0 0 300\nround B all 450 0 300\nround C all 5000 0 300\n"
TRACK_B = b"track B 2 0 2000 5000 2000 100\n"
TRACK_C = b"track C 2 0 2250 5000 2250 100\n"
WHOLE = PADS + TRACK_B + TRACK_C + b"end\n"


def plan(geometry, nets=NETS, **streams):
    """Returns the summary and the job, as bytes, or else the message of a refusal, which has to
    leave nothing behind."""
    Path("nets").write_text(nets)
    before = set(os.listdir())
    done = subprocess.run(plan_command("job", geometry=geometry), capture_output=True, timeout=30, **streams)
    if done.returncode == 0:
        job = Path("job").read_bytes()
        os.remove("job")
        return done.stdout + job
    assert (done.returncode, done.stdout, set(os.listdir())) == (2, b"", before), done
    return done.stderr.decode(errors="replace")


def plan_from(contents, nets=NETS):
    Path("b.geo").write_bytes(contents)
    return plan("b.geo", nets)


def expect_refusal(outcome, *words):
    assert isinstance(outcome, str) and all(word in outcome for word in words), (outcome, words)


def expect_job(outcome, summary):
    assert isinstance(outcome, bytes) and outcome.startswith(summary), (outcome, summary)


def check_end_line():
    # Every net has copper, but the track that brings C near B is lost.
    expect_refusal(plan_from(PADS + TRACK_B), "b.geo: ", "incomplete")

    # C has no copper, but that's only reported of a whole file.
    without_c = b"round A all 0 0 300\nround B all 450 0 300\n"
    expect_refusal(plan_from(without_c + b"# end\n"), "b.geo: ", "incomplete")
    expect_refusal(plan_from(without_c + b"end\n"), "b.geo: net C: it has no copper")

    for not_the_end in (b"END", b"End", b"en", b"ends", b"end end", b"end # done", b"end#", b"end\0"):
        expect_refusal(plan_from(PADS + not_the_end + b"\n"), "b.geo: line 4: ")
    for extra in (b"end", b"x", b"\0", TRACK_B + TRACK_C + b"end\n"):
        expect_refusal(plan_from(PADS + b"end\n" + extra), "b.geo: line 5: ")
        expect_refusal(plan_from(PADS + b"end\n\n # fine\n" + extra), "b.geo: line 7: ")


def check_every_cut(through_end, after_end, summary, nets=NETS):
    """Cuts a file at each byte. Until its end line is whole it's refused, and then it gives the
    same job as the whole file."""
    whole = through_end + after_end
    for size in range(len(through_end)):
        outcome = plan_from(whole[:size], nets)
        assert isinstance(outcome, str), f"a job was planned from {whole[:size]}"
        *lines, last_line = whole[:size].split(b"\n")
        if not (last_line and f"b.geo: line {len(lines) + 1}: " in outcome):
            expect_refusal(outcome, "b.geo: ", "incomplete")

    job = plan_from(whole, nets)
    expect_job(job, summary)
    for size in range(len(through_end), len(whole)):
        assert plan_from(whole[:size], nets) == job, whole[:size]


def with_links(name):
    """The name, a link to it, and a link to that link."""
    link = f"to_{name.replace('/', '_')}"
    os.symlink(name, link)
    os.symlink(link, f"to_{link}")
    return name, link, f"to_{link}"


def check_kinds_of_file():
    job = plan_from(WHOLE)
    for name in with_links("b.geo"):
        assert plan(name) == job, name

    os.mkfifo("pipe")
    os.mkdir("export")
    Path("export/b.geo").write_bytes(WHOLE)
    with socket.socket(socket.AF_UNIX) as listener:
        listener.bind("socket")
    for name in with_links("pipe") + with_links("export") + with_links("socket"):
        expect_refusal(plan(name), f"{name}: ", "regular")

    # This is what a shell's <(...) gives.
    reader, writer = os.pipe()
    os.write(writer, WHOLE)
    expect_refusal(plan(f"/dev/fd/{reader}", pass_fds=[reader]), "regular")

    for name in with_links("missing"):
        expect_refusal(plan(name), f"{name}: No such file or directory")

    # Stet's runtime refuses these before main starts, in its own words (NOTES.md).
    for name in with_links("/dev/null") + with_links("/dev/zero"):
        expect_refusal(plan(name), f"{name}, which is in /dev")


def check_standard_input():
    job = plan_from(WHOLE)
    for name in with_links("/dev/stdin") + with_links("/dev/fd/0"):
        expect_refusal(plan(name, input=WHOLE), f"{name}: ", "regular")
        with open("b.geo") as file:
            expect_refusal(plan(name, stdin=file), f"{name}, which is in /dev")

        # A shell keeps a long here-document in a file with no name, like this one.
        with tempfile.TemporaryFile(dir=".") as file:
            os.pwrite(file.fileno(), WHOLE, 0)
            expect_refusal(plan(name, stdin=file), f"{name}: ", "regular")
    expect_refusal(plan("-", input=WHOLE), "- isn't accepted")

    # A file that's named may happen to be standard input too.
    with open("b.geo") as file:
        assert plan("b.geo", stdin=file) == job


def check_names():
    job = plan_from(WHOLE)
    for name in ("café.geo", "基板 1.geo", "\ufffd.geo"):
        Path(name).write_bytes(WHOLE)
        assert plan(name) == job, name

    for name in map(os.fsdecode, (b"caf\xe9.geo", b"\xc3", b"\xed\xa0\x80.geo", b"caf\xe9/b.geo")):
        Path(name).parent.mkdir(exist_ok=True)
        Path(name).write_bytes(WHOLE)
        expect_refusal(plan(name), "name", "UTF-8")


def check_lost_end():
    check_every_cut(PADS + TRACK_B + TRACK_C + b"end", b"\n\n# exported in full\n",
                    b"SN1: planned 1 test for 2 pairs of nets\n")


def check_net_named_end():
    """Here a cut can leave the word as the last one of a comment or a shape, or make a pad too small."""
    nets, summary = "GND\nend\n", b"SN1: planned 1 test for 1 pair of nets\n"
    check_every_cut(b"\xef\xbb\xbfround GND 1 0 0 300\r\nround end 1 9000 0 300\r\n# end of the pads\r\n\r\n"
                    b"rect end 2 0 0 10 10\r\nround end 1 450 0 300\r\n\t end", b" \r\n# end\r\n", summary, nets)
    expect_job(plan_from(b"round end 1 0 0 300\r\nround GND 1 450 0 300\r\n  end ", nets), summary)


def check_no_pair():
    """A board with no pair is refused, even if it has just one net, but only once its geometry is accepted."""
    expect_refusal(plan_from(b"round A all 0 0 300\nend\n", nets="A\n"), "clearance", "micrometres")
    expect_refusal(plan_from(b"round A all 0 0 300\n", nets="A\n"), "b.geo: ", "incomplete")


check_end_line()
check_lost_end()
check_net_named_end()
check_no_pair()
check_kinds_of_file()
check_standard_input()
check_names()
