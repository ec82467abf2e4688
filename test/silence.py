#!/usr/bin/env python3
"""Runs a real child whose answers stay in its buffer, and expects a warning."""
import select

from helpers import QUEENS, is_running, start


def a_child_that_does_not_flush_is_warned_about():
    with open(QUEENS) as original, open("unflushed.py", "w") as edited:
        edited.write(original.read().replace(", flush=True", ""))
    run = start("mute", "-j", "1", "sh", "-c", "echo $$ >&2; exec python3 -E unflushed.py 8")
    pid = run.stderr.readline().strip()
    try:
        assert select.select([run.stderr], [], [], 30)[0], "nothing was logged"
        warning = run.stderr.readline()
        assert f"(process {pid}) has owed `ready`" in warning and "flush" in warning, warning
        assert is_running(pid)
    finally:
        run.kill()
        run.wait()


a_child_that_does_not_flush_is_warned_about()
