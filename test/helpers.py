"""What the scripts share."""
import os
import subprocess
import time

PROGRAM = os.environ["PROGRAM"]
PROJECT = os.path.join(os.path.dirname(__file__), "..")
QUEENS = f"{PROJECT}/examples/queens.py"

# A search that takes a second or two, and what a run prints when it has finished it.
TILER = [PROGRAM, "tile", f"{PROJECT}/puzzles/dominoes.txt"]
TOTAL = "final\nnodes=75690367\ntilings=12988816\n"


def start(folder, *arguments):
    return subprocess.Popen([PROGRAM, "run", "-s", folder, *arguments],
                            stdout=subprocess.PIPE, stderr=subprocess.PIPE, text=True)


def status(*arguments):
    return subprocess.run([PROGRAM, "status", *arguments], capture_output=True, text=True).stdout


def wait_until(condition):
    deadline = time.monotonic() + 30
    while not (result := condition()):
        assert time.monotonic() < deadline
        time.sleep(0.005)
    return result


def is_running(pid):
    try:
        with open(f"/proc/{pid}/stat") as stat:
            return stat.read().rpartition(")")[2].split()[0] != "Z"
    except (FileNotFoundError, ProcessLookupError):
        return False
