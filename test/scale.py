#!/usr/bin/env python3
"""Runs searches with very many branches, in far less time than a step for each pair would take."""
import os
import resource
import subprocess

PROGRAM = os.environ["PROGRAM"]
BRANCHES = 300_000
CPU_SECONDS = 30  # Each command needs about a tenth of this.

# The root hands over all of its choices at once, and every branch counts 1.
with open("wide.py", "w") as child:
    child.write(f"""
import sys
gifts = [f"/{{choice}}" for choice in range({BRANCHES})]
print("ready wide", flush=True)
for order, *words in map(str.split, sys.stdin):
    if order == "search":
        if words == ["/"]:
            print("give", *gifts)
        print("done", words[0], "a=1", flush=True)
""")


def expect_output(expected, *arguments):
    result = subprocess.run(
        [PROGRAM, *arguments], capture_output=True, text=True,
        preexec_fn=lambda: resource.setrlimit(resource.RLIMIT_CPU, (CPU_SECONDS, CPU_SECONDS)))
    assert result.stdout == expected, (arguments, result)


expect_output(f"final\na={BRANCHES + 1}\n", "run", "-s", "wide", "-j", "4", "python3", "wide.py")
