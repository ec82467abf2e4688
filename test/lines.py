#!/usr/bin/env python3
"""Runs real children whose lines are as long as the protocol allows, and longer."""
import os
import subprocess
import tempfile
import time

PROGRAM = os.environ["PROGRAM"]
LIMIT = 67_108_864


def run(*arguments):
    """Returns the exit code, the output, how many lines were too long, and the saved tree."""
    folder = tempfile.mkdtemp(dir=".")
    result = subprocess.run([PROGRAM, "run", "-s", folder, "-j", "1", *arguments],
                            capture_output=True, text=True, timeout=60)
    tree = subprocess.run([PROGRAM, "status", folder, "--tree"], capture_output=True, text=True)
    return result.returncode, result.stdout, result.stderr.count("too long"), tree.stdout


def padded(start, size):
    """A shell command that prints `size` bytes, and no newline."""
    return f"printf '{start}'; head -c {size - len(start)} /dev/zero | tr '\\0' ' '"


def expect_child(expected, *commands):
    outcome = run("--attempts", "1", "sh", "-c", "; ".join([*commands, "cat > /dev/null"]))
    assert outcome == expected, (commands, outcome)


def a_line_may_reach_the_limit_but_not_pass_it():
    start = "echo ready pad; read order"
    expect_child((0, "final\nn=7\n", 0, "final\nn=7\n/ finished n=7\n"),
                 start, padded("done / n=7", LIMIT), "echo")
    expect_child((1, "partial\n", 1, "partial\n/ waiting\n"),
                 start, padded("done / n=7", LIMIT + 1), "echo")


def no_part_of_a_long_line_counts_however_it_goes_on():
    """What follows the first bytes is nothing at all, a CR LF, or more lines in the same write."""
    for size, rest in [(LIMIT + 1, ""), (LIMIT, r"\r\n"), (LIMIT - 3, r"    \ndone /0 n=9\n")]:
        ending = f"printf '{rest}'"
        expect_child((1, "", 1, ""), padded("ready pad", size), ending)
        for start in ["give /0/2", "done /0 n=7"]:
            expect_child((1, "partial\nn>=1\n", 1, "partial\nn>=1\n/ finished n=1\n  /0 waiting\n"),
                         "echo ready pad; read order; echo give /0; echo done / n=1; read order",
                         padded(start, size), ending)


def the_limit_is_for_each_line():
    expect_child((0, "final\nn=7\n", 0, "final\nn=7\n/ finished n=7\n"),
                 padded("ready pad", LIMIT), "echo; read order",
                 padded("give", LIMIT - 1), r"printf '\r\ndone / n=7\n'")


def the_built_in_search_spreads_a_large_gift():
    """Deep in an 80 by 80 board, the unexplored prefixes take more than a line holds."""
    with open("large", "w") as puzzle:
        puzzle.write("board\n" + ("." * 80 + "\n") * 80 + "tile\n##\ntile\n#\n")
    tile = subprocess.Popen([PROGRAM, "tile", "large"], stdin=subprocess.PIPE, stdout=subprocess.PIPE)
    assert tile.stdout.readline().startswith(b"ready ")
    tile.stdin.write(b"search /\n")
    tile.stdin.flush()
    time.sleep(2)
    *gifts, done = tile.communicate(b"wrap-up\n", timeout=60)[0].splitlines()
    sizes = [len(line) for line in gifts]
    assert max(sizes) <= LIMIT < sum(sizes), sizes
    assert all(line.startswith(b"give /") for line in gifts) and done.startswith(b"done / ")


def an_endless_line_kills_its_child():
    outcome = run("cat", "/dev/zero")
    assert outcome == (1, "", 3, ""), outcome


the_built_in_search_spreads_a_large_gift()
a_line_may_reach_the_limit_but_not_pass_it()
no_part_of_a_long_line_counts_however_it_goes_on()
the_limit_is_for_each_line()
# With no limit this would fill the memory, so it comes last.
an_endless_line_kills_its_child()
