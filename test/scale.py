#!/usr/bin/env python3
"""Runs searches with very many branches, in far less time than a step for each pair would take."""
import os
import resource
import shutil
import subprocess

PROGRAM = os.environ["PROGRAM"]
BRANCHES = 300_000
CPU_SECONDS = 30  # Each command needs about a tenth of this.

# Every branch counts 1. The root hands over all the others at once, and then may die.
with open("child.py", "w") as child:
    child.write(f"""
import random, sys
shape, root_dies = sys.argv[1], sys.argv[2] == "dies"
print("ready", shape, flush=True)

def gifts():
    choices = list(range({BRANCHES}))
    if shape == "falling":
        choices.reverse()
    if shape in ("shuffled", "ragged"):
        random.Random(1).shuffle(choices)
    if shape == "ragged":
        return ["/0" * (choice % 20) + f"/{{choice + 1}}" for choice in choices]
    return [f"/{{choice}}" for choice in choices]

for order, *words in map(str.split, sys.stdin):
    if order == "search":
        if words == ["/"]:
            print("give", *gifts(), flush=True)
            if root_dies:
                sys.exit(1)
        print("done", words[0], "a=1", flush=True)
""")


def expect_output(expected, *arguments):
    result = subprocess.run(
        [PROGRAM, *arguments], capture_output=True, text=True,
        preexec_fn=lambda: resource.setrlimit(resource.RLIMIT_CPU, (CPU_SECONDS, CPU_SECONDS)))
    assert result.stdout == expected, (arguments, result)


def run(expected, shape, root):
    expect_output(expected, "run", "-s", f"{shape}-{root}", "-j", "4", "--attempts", "1",
                  "python3", "child.py", shape, root)


FINAL = f"final\na={BRANCHES + 1}\n"
PARTIAL = f"partial\na>={BRANCHES}\n"

# Each branch is merged into the finished root as it's reported.
for shape in ["rising", "shuffled"]:
    run(FINAL, shape, "finishes")

# None can be merged until the search is resumed, so they're all saved and restored.
for shape, outside_zero in [("falling", BRANCHES - 1), ("ragged", BRANCHES // 20)]:
    run(PARTIAL, shape, "dies")
    expect_output(PARTIAL, "status", f"{shape}-dies")
    shutil.copytree(f"{shape}-dies", f"{shape}-redone")
    expect_output(f"partial\na>={outside_zero}\n", "redo", f"{shape}-redone", "/0")
    run(FINAL, shape, "dies")
