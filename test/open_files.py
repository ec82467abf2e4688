#!/usr/bin/env python3
"""Limits the open files, and expects a run to keep enough of them to save."""
import resource
import subprocess

from helpers import PROGRAM, status, wait_until


def work_is_saved_though_open_files_are_scarce(max_files, jobs):
    """The child that gets / reports it, and the one that gets /0 keeps the run going."""
    child = """echo ready s
        while read order; do [ "$order" = "search /" ] && echo give /0 && echo done / a=7; done"""
    folder = f"files-{max_files}-{jobs}"
    run = subprocess.Popen(
        [PROGRAM, "run", "-s", folder, "-j", str(jobs), "sh", "-c", child],
        stderr=subprocess.DEVNULL,
        preexec_fn=lambda: resource.setrlimit(resource.RLIMIT_NOFILE, (max_files, max_files)))
    try:
        wait_until(lambda: status(folder) == "partial\na>=7\n")
    finally:
        run.kill()
        run.wait()


work_is_saved_though_open_files_are_scarce(max_files=1024, jobs=256)
for max_files in [32, 100, 101, 102, 103, 104, 600]:
    for jobs in [max_files // 5, max_files]:
        work_is_saved_though_open_files_are_scarce(max_files, jobs)
