"""Runs and times the built program, for the other scripts.

The timings are for the build that `stet test --thorough --scripts` makes. Without `--thorough`, the
scripts get a draft build that's much slower, and their timings fail.
"""
import os
import resource
import subprocess
from concurrent.futures import ProcessPoolExecutor

PROGRAM = os.environ["PROGRAM"]

# A timing that fails says this too.
TIMING_NOTE = "The timings only hold with --thorough, as in `stet test --thorough --scripts`."


def paint(*arguments, **options):
    return subprocess.run([PROGRAM, *arguments], capture_output=True, text=True, timeout=120, **options)


def timed(exit_code, *arguments):
    """Returns the reply and its processor time, which depends less on what else the machine is doing."""
    start = resource.getrusage(resource.RUSAGE_CHILDREN)
    reply = paint(*arguments)
    end = resource.getrusage(resource.RUSAGE_CHILDREN)
    assert reply.returncode == exit_code, (reply.returncode, reply.stderr, [word[:60] for word in arguments])
    return reply, end.ru_utime + end.ru_stime - start.ru_utime - start.ru_stime


def expect_no_complaints(complaint, cases):
    """Times four cases at once. Each is in a process of its own, so that only its own runs count."""
    with ProcessPoolExecutor(4) as pool:
        complaints = [text for text in pool.map(complaint, cases) if text]
    assert not complaints, "\n".join(["", *complaints, TIMING_NOTE])
