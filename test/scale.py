#!/usr/bin/env python3
"""Runs very wide and very deep searches, in far less time than a step for each pair would take."""
import hashlib
import json
import os
import pathlib
import random
import resource
import shutil
import subprocess
import time

PROGRAM = os.environ["PROGRAM"]
BRANCHES = 300_000
CPU_SECONDS = 30  # Each command needs about a tenth of this.

# Every branch counts 1. The root hands over all the others at once, and then may die.
with open("child.py", "w") as child:
    child.write(f"""
import random, sys
shape, root_dies = sys.argv[1], sys.argv[2] == "dies"
print("ready", shape, flush=True)

def gifts():
    choices = list(range({BRANCHES}))
    if shape == "falling":
        choices.reverse()
    if shape in ("shuffled", "ragged"):
        random.Random(1).shuffle(choices)
    if shape == "ragged":
        return ["/0" * (choice % 20) + f"/{{choice + 1}}" for choice in choices]
    return [f"/{{choice}}" for choice in choices]

for order, *words in map(str.split, sys.stdin):
    if order == "search":
        if words == ["/"]:
            print("give", *gifts(), flush=True)
            if root_dies:
                sys.exit(1)
        print("done", words[0], "a=1", flush=True)
""")


def expect_output(expected, *arguments):
    result = subprocess.run(
        [PROGRAM, *arguments], capture_output=True, text=True,
        preexec_fn=lambda: resource.setrlimit(resource.RLIMIT_CPU, (CPU_SECONDS, CPU_SECONDS)))
    assert result.stdout == expected, (arguments, result)


def run(expected, shape, root):
    expect_output(expected, "run", "-s", f"{shape}-{root}", "-j", "4", "--attempts", "1",
                  "python3", "child.py", shape, root)


FINAL = f"final\na={BRANCHES + 1}\n"
PARTIAL = f"partial\na>={BRANCHES}\n"

# Each branch is merged into the finished root as it's reported.
for shape in ["rising", "shuffled"]:
    run(FINAL, shape, "finishes")

# None can be merged until the search is resumed, so they're all saved and restored.
for shape, outside_zero in [("falling", BRANCHES - 1), ("ragged", BRANCHES // 20)]:
    run(PARTIAL, shape, "dies")
    expect_output(PARTIAL, "status", f"{shape}-dies")
    shutil.copytree(f"{shape}-dies", f"{shape}-redone")
    expect_output(f"partial\na>={outside_zero}\n", "redo", f"{shape}-redone", "/0")
    run(FINAL, shape, "dies")

# A redo of so large a file takes long enough for its folder to be replaced meanwhile.
os.mkdir("successor")
with subprocess.Popen([PROGRAM, "redo", "falling-redone", "/"], stdout=subprocess.PIPE) as redo:
    while f" {redo.pid} " not in pathlib.Path("/proc/locks").read_text():
        assert redo.poll() is None
        time.sleep(0.001)
    os.rename("falling-redone", "moved")
    os.rename("successor", "falling-redone")
    assert redo.wait() == 0 and os.listdir("falling-redone") == []
expect_output("partial\n", "status", "moved")

# A strip for dominoes and one single square, whose search is 15,000 choices deep.
with open("strip", "w") as strip:
    strip.write("board\n" + "." * 30_001 + "\ntile\n##\ntile once\n#\n")
STRIP = [PROGRAM, "tile", "strip"]


def save_strip(folder, root_state, gifts):
    """Saves a search whose root has handed over `gifts`, which are waiting."""
    name = subprocess.run(STRIP, input="", capture_output=True, text=True).stdout.split()[1]
    branches = [{"prefix": [], "skipped": gifts, "state": root_state}]
    branches += [{"prefix": gift, "skipped": [], "state": "waiting"} for gift in gifts]
    body = json.dumps({"command": STRIP, "search_name": name, "branches": branches})
    os.mkdir(folder)
    with open(f"{folder}/resume.jsonl", "w") as saved:
        saved.write(f'{body}\n"{hashlib.sha256(body.encode()).hexdigest()}"\n')


def finish_strip(folder):
    expect_output("final\nnodes=112537502\ntilings=15001\n",
                  "run", "-s", folder, "-j", "1", "--attempts", "1", *STRIP)


save_strip("stopped", {"finished": ["nodes=70300843", "tilings=5811"]}, [[0] * 5811])
expect_output("partial\n", "redo", "stopped", "/")
finish_strip("stopped")

# A death leaves deep skips too, and so did an earlier version's redo. They mustn't slow the rest.
for folder, gifts in [
    ("one-skip", [[0] * 15_000]),
    ("many-skips", [[0] * depth + [1] for depth in random.Random(1).sample(range(15_000), 300)]),
]:
    save_strip(folder, "waiting", gifts)
    finish_strip(folder)
