"""How the Python scripts start the built program. This has no #! line, so it isn't run as a test."""
import os


def command(*arguments):
    return [os.environ["PROGRAM"], *map(str, arguments)]


def plan_command(job, serial="SN1", nets="nets", geometry="geometry", clearance=200, max_group=4):
    return command("plan", job, "--board", serial, "--nets", nets, "--geometry", geometry,
                   "--clearance", clearance, "--max-group", max_group)


def environment(crash_after=""):
    """Each index crashes once it has found more than `crash_after` neighbours, or by default never."""
    return {**os.environ, "NINDEX_CRASH_AFTER": str(crash_after)}
