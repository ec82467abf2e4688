"""A complete search program, to copy from. It counts the ways to place N queens."""
import queue
import sys
import threading

N = int(sys.argv[1])


def choices(path):
    """The choices at a node. They have to be the same in every process and every run."""
    row = len(path)
    return [column for column in range(N)
            if all(abs(column - c) not in (0, row - r) for r, c in enumerate(path))]


def parse(word):
    return tuple(int(choice) for choice in word.split("/") if choice)


def show(path):
    return "/" + "/".join(map(str, path))


def say(*words):
    print(*words, flush=True)


def search(prefix, skipped):
    unexplored, solutions = [prefix], 0
    while unexplored:
        path = unexplored.pop()
        solutions += len(path) == N
        unexplored += [path + (c,) for c in choices(path) if path + (c,) not in skipped]
        if not orders.empty():
            order = orders.get()
            if order is None:
                sys.exit()
            given = len(unexplored) if order == ["wrap-up"] else int(len(unexplored) > 1)
            say("give", *map(show, unexplored[:given]))
            del unexplored[:given]
    say("done", show(prefix), f"solutions={solutions}")


def listen():
    for line in sys.stdin:
        orders.put(line.split())
    orders.put(None)


orders = queue.SimpleQueue()
threading.Thread(target=listen, daemon=True).start()
say("ready", f"queens-{N}")
for words in iter(orders.get, None):
    if words[0] == "search":  # Any other order crossed with a `done`, and is ignored.
        search(parse(words[1]), set(map(parse, words[3:])))
