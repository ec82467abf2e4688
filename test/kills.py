#!/usr/bin/env python3
"""Kills real children and real coordinators, and expects the counts of an unbroken search."""
import os
import pty
import random
import re
import signal
import time

from helpers import PROGRAM, QUEENS, TILER, TOTAL, is_running, start, status, wait_until

random.seed(1)


def children_are_killed(folder, program, total):
    run = start(folder, "-v", "-j", "4", "--attempts", "100", "--wrap-up", "10ms", *program)
    pids, kills = {}, 0
    for line in run.stderr:
        if started := re.match(r"worker (\d+) is process (\d+)", line):
            pids[started[1]] = int(started[2])
        gave = re.match(r"worker (\d+) > give /", line)
        if gave and gave[1] in pids and kills < 15:
            os.kill(pids.pop(gave[1]), signal.SIGKILL)
            kills += 1
    outcome = (run.stdout.read(), run.wait(), kills)
    assert outcome == (total, 0, 15), outcome


def the_coordinator_is_killed():
    for stop in [signal.SIGINT, signal.SIGKILL, signal.SIGTERM, signal.SIGHUP] * 3:
        run = start("coordinator", "-v", "-j", "2", "--wrap-up", "30ms", *TILER)
        next(line for line in run.stderr if "> ready" in line)
        time.sleep(random.uniform(0, 0.05))
        run.send_signal(stop)
        output = run.communicate()[0]
        assert stop == signal.SIGKILL or output.startswith("partial\n") or output == TOTAL, output
    assert start("coordinator", *TILER).communicate() == (TOTAL, "")


def work_is_saved_though_nobody_reads_the_output():
    """Ctrl-C also ends the tee in `tilesplit ... 2>&1 | tee log`."""
    run = start("tee", "-j", "1", *TILER)
    wait_until(lambda: os.path.exists("tee/resume.jsonl"))
    run.stdout.close()
    run.stderr.close()
    run.send_signal(signal.SIGINT)
    run.wait()
    assert "nodes" in status("tee"), status("tee")


def work_is_saved_when_the_terminal_closes():
    """This child only reports when it's asked to, so its count shows that it got to wrap up."""
    child = "echo ready s; read search; read wrap_up; echo give /0; echo done / a=7; read end"
    pid, terminal = pty.fork()
    if pid == 0:
        os.execv(PROGRAM, [PROGRAM, "run", "-s", "hangup", "-j", "1", "sh", "-c", child])
    wait_until(lambda: "assigned" in status("hangup", "--tree"))
    os.close(terminal)
    os.waitpid(pid, 0)
    assert status("hangup") == "partial\na>=7\n", status("hangup")


def a_childs_own_processes_die_with_it():
    run = start("helpers", "-j", "1", "sh", "-c", "sleep 60 & echo $$ $! >&2; wait")
    child, helper = map(int, run.stderr.readline().split())
    os.kill(child, signal.SIGKILL)
    wait_until(lambda: not is_running(helper))
    assert run.poll() is None
    run.kill()
    run.wait()


def nothing_outlives_the_coordinator():
    run = start("orphans", "-j", "1", "sh", "-c", "sleep 60 & echo $$ $! >&2; wait")
    pids = run.stderr.readline().split()
    assert len(pids) == 2 and all(map(is_running, pids))
    run.kill()
    run.wait()
    wait_until(lambda: not any(map(is_running, pids)))


children_are_killed("tiler", TILER, TOTAL)
children_are_killed("queens", ["python3", QUEENS, "12"], "final\nsolutions=14200\n")
the_coordinator_is_killed()
work_is_saved_though_nobody_reads_the_output()
work_is_saved_when_the_terminal_closes()
a_childs_own_processes_die_with_it()
nothing_outlives_the_coordinator()
