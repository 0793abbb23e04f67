# Runs the built program, $PROGRAM, for the other scripts, and measures its memory and its time.
import collections
import os
import pathlib
import signal
import subprocess
import sys
import tempfile
import time

LEVELS = pathlib.Path(__file__).parent.parent / "levels"
SOLVED, UNSOLVABLE, TROUBLE, GAVE_UP = 0, 1, 2, 3

# This is 8 GB, by the stricter reading. An MB here is 2^20 bytes.
MOST_MB = 8_000_000_000 >> 20

# More cores hold more searches at once, so memory and time are measured on this many.
MEASURED_CORES = 4

Run = collections.namedtuple("Run", "exit_code stdout stderr peak_mb cpu_seconds")


# The level is text or bytes, and the output comes back as the same. On Linux, a run that passes
# 8 GB is killed.
def run(level, *options, cores=None):
    is_text = isinstance(level, str)
    mode = "w+" if is_text else "w+b"
    with tempfile.TemporaryFile(mode) as stdout, tempfile.TemporaryFile(mode) as stderr:
        child = subprocess.Popen(
            [os.environ["PROGRAM"], *options],
            env={**os.environ, "STET_CORES": str(cores)} if cores else None,
            stdin=subprocess.PIPE,
            stdout=stdout,
            stderr=stderr,
            text=is_text,
        )
        with child.stdin:
            child.stdin.write(level)
        exit_code, usage = wait_for(child.pid)
        stdout.seek(0)
        stderr.seek(0)
        peak_mb = usage.ru_maxrss >> (20 if sys.platform == "darwin" else 10)
        return Run(exit_code, stdout.read(), stderr.read(), peak_mb, usage.ru_utime + usage.ru_stime)


def wait_for(pid):
    while not (ended := os.wait4(pid, os.WNOHANG))[0]:
        if sys.platform == "linux" and resident_mb(pid) > MOST_MB:
            os.kill(pid, signal.SIGKILL)
        time.sleep(0.002)

    _, status, usage = ended
    return os.waitstatus_to_exitcode(status), usage


def resident_mb(pid):
    pages = int(pathlib.Path(f"/proc/{pid}/statm").read_text().split()[1])
    return pages * os.sysconf("SC_PAGE_SIZE") >> 20


# Runs a level with no --max-states. It has to stay under 8 GB, and print `expected`. Returns the output.
def check_plain_run(name, drawing, expected_code, expected, cores=MEASURED_CORES, options=()):
    done = run(drawing, *options, cores=cores)
    print(f"{name}: {done.peak_mb} MB", flush=True)
    if done.peak_mb >= MOST_MB:
        sys.exit(f"{name} took {done.peak_mb} MB, and has to stay under {MOST_MB}")
    if done.exit_code != expected_code or expected not in done.stdout:
        sys.exit(f"{drawing}\nexited with {done.exit_code}, and printed:\n{done.stdout}{done.stderr}")
    return done.stdout
