#!/usr/bin/env python3
"""Replaces real folders and edits a real puzzle, and expects no search to spoil another."""
from helpers import PROGRAM, TILER, TOTAL, start, status


def an_edited_puzzle_is_noticed():
    original = "board\n...\ntile\n##\ntile\n#\n"

    def run_on(text):
        with open("edited", "w") as puzzle:
            puzzle.write(text)
        return start("edit", PROGRAM, "tile", "edited").communicate()

    assert run_on(original) == ("final\nnodes=7\ntilings=3\n", "")
    for edited in [original + "tile\n#\n", original.replace("tile", "tile once")]:
        output, log = run_on(edited)
        assert output == "" and "named a different search" in log, log
    assert run_on(original) == ("final\nnodes=7\ntilings=3\n", "")


def a_run_keeps_to_its_folder(folder, change, code, saved):
    """The run's child makes the change, and `saved` has what each folder should hold at the end."""
    child = f"""echo ready s; read order; until [ -s {folder}/resume.jsonl ]; do sleep 0.05; done
        {change}; echo done / a=7; read end"""
    run = start(folder, "-j", "1", "sh", "-c", child)
    output, log = run.communicate(timeout=60)
    assert (output, run.returncode) == ("final\na=7\n", code), log
    assert {name: status(name) for name in saved} == saved


an_edited_puzzle_is_noticed()

# This search is the one that takes each folder's name.
assert start("tiler", *TILER).communicate() == (TOTAL, "")
a_run_keeps_to_its_folder("moved", "mkdir attic; mv moved attic; cp -r tiler moved", 0,
                          {"attic/moved": "final\na=7\n", "moved": TOTAL})
a_run_keeps_to_its_folder("removed", "rm -r removed; cp -r tiler removed", 3, {"removed": TOTAL})
a_run_keeps_to_its_folder("rescued", "rm -r rescued; mkdir rescued", 0, {"rescued": "final\na=7\n"})
