# Measures the peak resident memory of the built program, $PROGRAM, for the scripts that limit it.
import os
import pathlib
import signal
import subprocess
import sys
import tempfile
import time

LEVELS = pathlib.Path(__file__).parent.parent / "levels"

# This is 8 GB, by the stricter reading. An MB here is 2^20 bytes.
MOST_MB = 8_000_000_000 >> 20


# Returns the exit code, the output and the peak in MB. On Linux, a run that passes 8 GB is killed.
def measure(drawing, options, cores=4):
    with tempfile.TemporaryFile("w+") as output:
        child = subprocess.Popen(
            [os.environ["PROGRAM"], *options],
            env={**os.environ, "STET_CORES": str(cores)},  # More cores hold more searches at once.
            stdin=subprocess.PIPE,
            stdout=output,
            text=True,
        )
        with child.stdin:
            child.stdin.write(drawing)
        while not (ended := os.wait4(child.pid, os.WNOHANG))[0]:
            if sys.platform == "linux" and resident_mb(child.pid) > MOST_MB:
                os.kill(child.pid, signal.SIGKILL)
            time.sleep(0.02)

        _, status, usage = ended
        peak = usage.ru_maxrss >> (20 if sys.platform == "darwin" else 10)
        output.seek(0)
        return os.waitstatus_to_exitcode(status), output.read(), peak


def resident_mb(pid):
    pages = int(pathlib.Path(f"/proc/{pid}/statm").read_text().split()[1])
    return pages * os.sysconf("SC_PAGE_SIZE") >> 20


# Runs a level with no --max-states. It has to stay under 8 GB, and print `expected`. Returns the output.
def check_plain_run(name, drawing, expected_code, expected, cores=4, options=()):
    exit_code, output, peak = measure(drawing, options, cores)
    print(f"{name}: {peak} MB", flush=True)
    if peak >= MOST_MB:
        sys.exit(f"{name} took {peak} MB, and has to stay under {MOST_MB}")
    if exit_code != expected_code or expected not in output:
        sys.exit(f"{drawing}\nexited with {exit_code}, and printed:\n{output}")
    return output
