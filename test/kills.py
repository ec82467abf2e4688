#!/usr/bin/env python3
"""Kills real children and real coordinators, and expects the counts of an unbroken search."""
import os
import pty
import random
import re
import resource
import select
import shutil
import signal
import subprocess
import time

PROGRAM = os.environ["PROGRAM"]
shutil.copy(os.path.join(os.path.dirname(__file__), "../puzzles/dominoes.txt"), "puzzle")
TILER = [PROGRAM, "tile", "puzzle"]
QUEENS = os.path.join(os.path.dirname(__file__), "../examples/queens.py")
TOTAL = "final\nnodes=75690367\ntilings=12988816\n"
random.seed(1)


def start(folder, *arguments):
    return subprocess.Popen([PROGRAM, "run", "-s", folder, *arguments],
                            stdout=subprocess.PIPE, stderr=subprocess.PIPE, text=True)


def status(*arguments):
    return subprocess.run([PROGRAM, "status", *arguments], capture_output=True, text=True).stdout


def wait_until(condition):
    deadline = time.monotonic() + 30
    while not condition():
        assert time.monotonic() < deadline
        time.sleep(0.005)


def is_running(pid):
    try:
        with open(f"/proc/{pid}/stat") as stat:
            return stat.read().rpartition(")")[2].split()[0] != "Z"
    except (FileNotFoundError, ProcessLookupError):
        return False


def children_are_killed(folder, program, total):
    run = start(folder, "-v", "-j", "4", "--attempts", "100", "--wrap-up", "10ms", *program)
    pids, kills = {}, 0
    for line in run.stderr:
        if started := re.match(r"worker (\d+) is process (\d+)", line):
            pids[started[1]] = int(started[2])
        gave = re.match(r"worker (\d+) > give /", line)
        if gave and gave[1] in pids and kills < 15:
            os.kill(pids.pop(gave[1]), signal.SIGKILL)
            kills += 1
    outcome = (run.stdout.read(), run.wait(), kills)
    assert outcome == (total, 0, 15), outcome


def the_coordinator_is_killed():
    for stop in [signal.SIGINT, signal.SIGKILL, signal.SIGTERM, signal.SIGHUP] * 3:
        run = start("coordinator", "-v", "-j", "2", "--wrap-up", "30ms", *TILER)
        next(line for line in run.stderr if "> ready" in line)
        time.sleep(random.uniform(0, 0.05))
        run.send_signal(stop)
        output = run.communicate()[0]
        assert stop == signal.SIGKILL or output.startswith("partial\n") or output == TOTAL, output
    assert start("coordinator", *TILER).communicate() == (TOTAL, "")


def an_edited_puzzle_is_noticed():
    original = "board\n...\ntile\n##\ntile\n#\n"

    def run_on(text):
        with open("edited", "w") as puzzle:
            puzzle.write(text)
        return start("edit", PROGRAM, "tile", "edited").communicate()

    assert run_on(original) == ("final\nnodes=7\ntilings=3\n", "")
    for edited in [original + "tile\n#\n", original.replace("tile", "tile once")]:
        output, log = run_on(edited)
        assert output == "" and "named a different search" in log, log
    assert run_on(original) == ("final\nnodes=7\ntilings=3\n", "")


def work_is_saved_though_nobody_reads_the_output():
    """Ctrl-C also ends the tee in `tilesplit ... 2>&1 | tee log`."""
    run = start("tee", "-j", "1", *TILER)
    wait_until(lambda: os.path.exists("tee/resume.jsonl"))
    run.stdout.close()
    run.stderr.close()
    run.send_signal(signal.SIGINT)
    run.wait()
    assert "nodes" in status("tee"), status("tee")


def work_is_saved_when_the_terminal_closes():
    """This child only reports when it's asked to, so its count shows that it got to wrap up."""
    child = "echo ready s; read search; read wrap_up; echo give /0; echo done / a=7; read end"
    pid, terminal = pty.fork()
    if pid == 0:
        os.execv(PROGRAM, [PROGRAM, "run", "-s", "hangup", "-j", "1", "sh", "-c", child])
    wait_until(lambda: "assigned" in status("hangup", "--tree"))
    os.close(terminal)
    os.waitpid(pid, 0)
    assert status("hangup") == "partial\na>=7\n", status("hangup")


def a_run_keeps_to_its_folder(folder, change, code, saved):
    """The run's child makes the change, and `saved` has what each folder should hold at the end."""
    child = f"""echo ready s; read order; until [ -s {folder}/resume.jsonl ]; do sleep 0.05; done
        {change}; echo done / a=7; read end"""
    run = start(folder, "-j", "1", "sh", "-c", child)
    output, log = run.communicate(timeout=60)
    assert (output, run.returncode) == ("final\na=7\n", code), log
    assert {name: status(name) for name in saved} == saved


def a_childs_own_processes_die_with_it():
    run = start("helpers", "-j", "1", "sh", "-c", "sleep 60 & echo $$ $! >&2; wait")
    child, helper = map(int, run.stderr.readline().split())
    os.kill(child, signal.SIGKILL)
    wait_until(lambda: not is_running(helper))
    assert run.poll() is None
    run.kill()
    run.wait()


def nothing_outlives_the_coordinator():
    run = start("orphans", "-j", "1", "sh", "-c", "sleep 60 & echo $$ $! >&2; wait")
    pids = run.stderr.readline().split()
    assert len(pids) == 2 and all(map(is_running, pids))
    run.kill()
    run.wait()
    wait_until(lambda: not any(map(is_running, pids)))


def a_child_that_does_not_flush_is_warned_about():
    with open(QUEENS) as original, open("unflushed.py", "w") as edited:
        edited.write(original.read().replace(", flush=True", ""))
    run = start("mute", "-j", "1", "sh", "-c", "echo $$ >&2; exec python3 -E unflushed.py 8")
    pid = run.stderr.readline().strip()
    try:
        assert select.select([run.stderr], [], [], 30)[0], "nothing was logged"
        warning = run.stderr.readline()
        assert f"(process {pid}) has owed `ready`" in warning and "flush" in warning, warning
        assert is_running(pid)
    finally:
        run.kill()
        run.wait()


def work_is_saved_though_open_files_are_scarce(max_files, jobs):
    """The child that gets / reports it, and the one that gets /0 keeps the run going."""
    child = """echo ready s
        while read order; do [ "$order" = "search /" ] && echo give /0 && echo done / a=7; done"""
    folder = f"files-{max_files}-{jobs}"
    run = subprocess.Popen(
        [PROGRAM, "run", "-s", folder, "-j", str(jobs), "sh", "-c", child],
        stderr=subprocess.DEVNULL,
        preexec_fn=lambda: resource.setrlimit(resource.RLIMIT_NOFILE, (max_files, max_files)))
    try:
        wait_until(lambda: status(folder) == "partial\na>=7\n")
    finally:
        run.kill()
        run.wait()


children_are_killed("tiler", TILER, TOTAL)
children_are_killed("queens", ["python3", QUEENS, "12"], "final\nsolutions=14200\n")
the_coordinator_is_killed()
an_edited_puzzle_is_noticed()
work_is_saved_though_nobody_reads_the_output()
work_is_saved_when_the_terminal_closes()
a_run_keeps_to_its_folder("moved", "mkdir attic; mv moved attic; cp -r tiler moved", 0,
                          {"attic/moved": "final\na=7\n", "moved": TOTAL})
a_run_keeps_to_its_folder("removed", "rm -r removed; cp -r tiler removed", 3, {"removed": TOTAL})
a_run_keeps_to_its_folder("rescued", "rm -r rescued; mkdir rescued", 0, {"rescued": "final\na=7\n"})
a_childs_own_processes_die_with_it()
nothing_outlives_the_coordinator()
a_child_that_does_not_flush_is_warned_about()
work_is_saved_though_open_files_are_scarce(max_files=1024, jobs=256)
for max_files in [32, 100, 101, 102, 103, 104, 600]:
    for jobs in [max_files // 5, max_files]:
        work_is_saved_though_open_files_are_scarce(max_files, jobs)
