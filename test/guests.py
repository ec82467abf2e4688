#!/usr/bin/env python3
"""Kills and freezes real guests and runs, and attacks a run over real connections."""
import contextlib
import random
import re
import resource
import signal
import socket
import subprocess
import tempfile
import threading
import time

from helpers import PROGRAM, TILER, TOTAL, is_running, wait_until

KEY = b"a key of enough bytes\n"
LIMIT = 67_108_864
started = []
random.seed(1)
with open("key", "wb") as key:
    key.write(KEY)


class Process(subprocess.Popen):
    def __init__(self, *arguments, **options):
        self.log_file = tempfile.NamedTemporaryFile("a", dir=".")
        super().__init__([PROGRAM, *arguments], stdout=subprocess.PIPE, stderr=self.log_file,
                         text=True, **options)
        started.append(self)

    def log(self):
        with open(self.log_file.name) as log:
            return log.read()

    def wait_for_log(self, pattern):
        return wait_until(lambda: re.search(pattern, self.log()))

    def expect(self, code, output=""):
        outcome = (self.communicate(timeout=60)[0], self.returncode)
        assert outcome == (output, code), (outcome, self.log()[-2000:])


class Run(Process):
    def __init__(self, *arguments, listen="127.0.0.1:0", folder=None, **options):
        self.folder = folder or tempfile.mkdtemp(dir=".")
        super().__init__("run", "-s", self.folder, "--listen", listen, "--key", "key", *arguments,
                         **options)
        self.port = int(self.wait_for_log(r"port (\d+)\n")[1])
        with open(f"{self.folder}/port") as port:
            assert port.read() == f"{self.port}\n"

    def tree(self):
        return Process("status", self.folder, "--tree").communicate()[0]


def join(port, *arguments):
    return Process("join", "--to", f"localhost:{port}", "--key", "key", "-j", "1", *arguments)


def child(*commands):
    return ["sh", "-c", "\n".join(["echo ready s", *commands, "cat > /dev/null"])]


def guests_come_and_go_and_the_run_is_resumed():
    options = ["-v", "-j", "0", "--attempts", "1", "--wrap-up", "10ms", "--lost-after", "2s", *TILER]
    run, frozen = Run(*options), []
    for fate in [signal.SIGKILL, signal.SIGTERM, signal.SIGSTOP] * 2:
        reports = run.log().count("> give /")
        guest = join(run.port, *TILER)
        guest.wait_for_log("joined")
        wait_until(lambda: run.log().count("> give /") > reports)
        time.sleep(random.uniform(0, 0.01))
        guest.send_signal(fate)
        if fate == signal.SIGSTOP:
            frozen.append(guest)
        else:
            guest.expect(1 if fate == signal.SIGTERM else -fate)
    wait_until(lambda: run.log().count("lost") == 4)

    run.kill()
    run.wait()
    for guest in frozen:
        guest.send_signal(signal.SIGCONT)
    resumed = Run(*options, listen=f"localhost:{run.port}", folder=run.folder)
    resumed.expect(0, TOTAL)
    wait_until(lambda: any(guest.poll() == 0 for guest in frozen))


def a_faulty_guest_does_not_end_the_run():
    run = Run("-j", "1", "--attempts", "1", *child(
        "read order", "echo give /0", "until [ -e failed ]; do sleep 0.05; done", "echo done / n=1",
        "until [ \"$order\" = 'search /0' ]; do read order; done", "echo done /0 n=10"))
    for guests in [1, 2]:
        join(run.port, *child("read order", "exit 1"))
        wait_until(lambda: run.log().count("last attempt at /0") == guests)
    open("failed", "w").close()
    run.expect(0, "final\nn=11\n")


def no_child_outlives_its_join_or_its_run(victim, fate):
    run = Run("-j", "0", "--lost-after", "2s", *child())
    guest = join(run.port, *child("sleep 60 & echo pids $$ $! >&2", "wait"))
    pids = guest.wait_for_log(r"pids (\d+) (\d+)\n").groups()
    assert all(map(is_running, pids))
    {"run": run, "guest": guest}[victim].send_signal(fate)
    wait_until(lambda: not any(map(is_running, pids)))


def a_guests_lines_have_the_same_limit():
    for size, code, output in [(LIMIT, 0, "final\nn=7\n"), (LIMIT + 1, 1, "partial\n")]:
        run = Run("-j", "0", "--attempts", "1", *child())
        line = f"printf 'done / n=7'; head -c {size - 10} /dev/zero | tr '\\0' ' '; echo"
        join(run.port, *child("read order", line))
        run.expect(code, output)
        assert run.log().count("too long") == code


def a_frozen_run_does_not_fill_its_guests_memory():
    run = Run("-j", "0", *child())
    guest = join(run.port, *child("read order", f"kill -STOP {run.pid}", "echo go >&2", "cat /dev/zero"))
    guest.wait_for_log("go\n")
    time.sleep(2)
    with open(f"/proc/{guest.pid}/status") as status:
        assert int(re.search(r"VmRSS:\s*(\d+) kB", status.read())[1]) < 100_000


def a_guest_that_stops_reading_holds_nobody_up():
    """Its order takes 20 MB, which is more than the sockets hold."""
    run = Run("-j", "1", *child(
        "read order", "until [ -e frozen ]; do sleep 0.05; done",
        "printf 'give '; yes /1234567890123456789 | head -n 1000000 | tr -d '\\n'; echo",
        "sleep 1", "echo give /0; echo done / n=1",
        "until [ \"$order\" = 'search /0' ]; do read order; done", "echo done /0 n=10"))
    guest = join(run.port, *child(
        "sleep 0.5; echo idle >&2", "head -n 1 | sed 's/^search/done/; s/$/ n=100/'"))
    guest.wait_for_log("idle")
    guest.send_signal(signal.SIGSTOP)
    open("frozen", "w").close()
    wait_until(lambda: re.fullmatch(r"partial\nn>=11\n.*\n.* assigned to worker 1\n", run.tree()))
    guest.send_signal(signal.SIGCONT)
    run.expect(0, "final\nn=111\n")


def strangers_hold_up_no_save_and_no_guest(max_files):
    run = Run("-j", "0", *child(),
              preexec_fn=lambda: resource.setrlimit(resource.RLIMIT_NOFILE, (max_files, max_files)))
    strangers = [socket.create_connection(("127.0.0.1", run.port), timeout=30) for _ in range(300)]
    join(run.port, *child("read order", "echo give /0; echo done / n=7"))
    wait_until(lambda: run.tree().startswith("partial\nn>=7\n"))
    assert "can't" not in run.log() and "couldn't" not in run.log(), run.log()
    for stranger in strangers:
        stranger.close()


def tap(port, alter=lambda data: data):
    """Passes one connection on to a run. Returns its own port, and what each side has sent."""
    listener = socket.create_server(("127.0.0.1", 0))
    from_guest, from_run = bytearray(), bytearray()

    def pump(source, sink, recording):
        with contextlib.suppress(OSError):
            while data := source.recv(65536):
                recording += data
                sink.sendall(alter(data))
            sink.shutdown(socket.SHUT_WR)

    def serve():
        guest, run = listener.accept()[0], socket.create_connection(("127.0.0.1", port))
        threading.Thread(target=pump, args=(run, guest, from_run), daemon=True).start()
        pump(guest, run, from_guest)

    threading.Thread(target=serve, daemon=True).start()
    return listener.getsockname()[1], from_guest, from_run


def nothing_is_gained_by_replaying_or_altering_a_connection():
    counter = child("echo started >&2", "read order", "echo done / n=7")
    run = Run("-v", "-j", "0", *child())
    port, from_guest, from_run = tap(run.port)
    join(port, *counter).expect(0)
    run.expect(0, "final\nn=7\n")
    with open(f"{run.folder}/resume.jsonl", "rb") as saved:
        assert KEY.strip() not in from_guest + from_run + run.log().encode() + saved.read()

    run = Run("-j", "0", *child())
    with socket.create_connection(("127.0.0.1", run.port), timeout=30) as replay:
        replay.sendall(from_guest)
        assert replay.makefile("rb").read()[44:] == bytes(34)  # A greeting and a refusal.
    assert "joined" not in run.log()

    with socket.create_server(("127.0.0.1", 0)) as impostor:
        guest = join(impostor.getsockname()[1], *counter)
        with impostor.accept()[0] as replay:
            replay.sendall(from_run)
            guest.expect(2)
    assert "wrong key" in guest.log() and "started" not in guest.log()

    join(tap(run.port, lambda data: data.replace(b"n=7", b"n=9"))[0], *counter)
    run.wait_for_log("lost: a message was changed")
    join(run.port, *counter).expect(0)
    run.expect(0, "final\nn=7\n")


def check(test, *arguments):
    try:
        test(*arguments)
    finally:
        while started:
            started[-1].kill()
            started.pop().wait()


check(guests_come_and_go_and_the_run_is_resumed)
check(a_faulty_guest_does_not_end_the_run)
check(no_child_outlives_its_join_or_its_run, "guest", signal.SIGKILL)
check(no_child_outlives_its_join_or_its_run, "run", signal.SIGKILL)
check(no_child_outlives_its_join_or_its_run, "run", signal.SIGSTOP)
check(a_guests_lines_have_the_same_limit)
check(a_frozen_run_does_not_fill_its_guests_memory)
check(a_guest_that_stops_reading_holds_nobody_up)
for max_files in [32, 100, 256, 1024]:
    check(strangers_hold_up_no_save_and_no_guest, max_files)
check(nothing_is_gained_by_replaying_or_altering_a_connection)
