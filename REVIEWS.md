# Reviews

## 2027-01-08, at 0499441
I found three bugs. None of them gives a wrong final total, and I found nothing that does while the children count correctly. Below, d810.txt is an empty 8 by 10 board with the one tile `##`.

### Bugs, worst first
**1. A run whose folder is replaced overwrites another search's resume file, without a word.**

    $ tmp/main run -s d -j 2 tmp/main tile d810.txt &
    $ sleep 2; mv d d.old     # or rm -r d
    $ tmp/main run -s d -j 2 tmp/main tile puzzles/pentominoes.txt
    final
    nodes=9016271
    tilings=520
    $ kill %1; wait; tmp/main status d

- Right: either the second run is refused, or its saved search is kept. NOTES.md says that only one `run` or `redo` at a time can use a folder. Someone who starts afresh, and has forgotten a run in the background, does just this.
- Seen: both ran, and neither warned. `status d` then gave the dominoes' `partial` and `tilings>=40082343`. The pentominoes' saved search was gone, and d.old had none of the dominoes' counts.
- `redo` is let in too. During a run with `--wrap-up 1s`, `mv d d.old; cp -r d.old d; tmp/main redo d /` exited with 0 and no counts. Two seconds later the run had put them back.

**2. `redo` refuses an early choice of a search that a real run saved.**

    $ tmp/main run -s d -j 4 tmp/main tile puzzles/pentominoes.txt
    $ tmp/main redo d /1

- Right: `partial`, `nodes>=8874788` and `tilings>=512`, with exit 0, since `/1` holds 141,483 nodes and 8 of the 520 tilings. TICKET.md says that the search may be final, and that finished work elsewhere is kept.
- Seen: exit 2, with "the counts for /1 can't be told from the rest of the finished branch /". The only way on is `redo /`, which loses all the sound work, as deleting the folder did before the ticket. `/0`, `/1` and `/1/1` were also refused on d810.txt after just 1 s of search.
- README.md describes this, and it's the first open question in NOTES.md. It's listed as a bug because it's the case that the ticket was written for. Files that are already saved don't hold the counts that the right answer needs.

**3. One faulty guest ends the whole run within a second, though its other workers are sound.** This guest's child says `ready` and dies at its first order, as on a node that's short of memory:

    $ tmp/main run -s d -j 3 --listen 127.0.0.1:0 --key key tmp/main tile d810.txt &
    $ sleep 0.5; tmp/main join --to 127.0.0.1:$(cat d/port) --key key -j 1 --retry-for 1s \
        sh -c 'tmp/main tile d810.txt </dev/null; read order; exit 1'

- Right: `final` and `tilings=1031151241`, as without the guest. NOTES.md sets aside "a branch that kills every child", and here any of the run's own three children could have searched every branch.
- Seen, six times out of six: the run ended 0.7 to 0.8 s after it began, with `partial` and "the branches that are left have used up their attempts". It had set aside 23 to 29 branches, with over 97% of the tilings. Every death was in the guest's one worker. With `--attempts 100` it ended the same way in 4.5 s.
- Each step follows the rule for `--attempts`, and resuming without the guest gives the right total. But one bad batch job stops an unattended search on every machine.

### Known gaps, for the owner to decide
README.md or NOTES.md names each of these. I tried them, and they could hurt a user.
- **An unmended guest spoils a `redo`.** The search's name stays, so a guest with the old program was accepted after `redo /`. The run printed `final` and a wrong total, with no warning. Guests come back by themselves, and `redo` doesn't remind anyone of them.
- **A guest can lose its work in hand when it's stopped.** With SIGTERM sent to `join` and its child together, as batch systems often do, no counts were kept. Nor were any when the run was frozen for the guest's 10 s. That costs up to `--wrap-up` for each child.
- **Something that isn't a run can send guests away for good.** A plain echo server at the run's address made `join` exit with 2 and "wrong key". README.md allows that, but NOTES.md says that it "counts as no run".
- **A large save can lose a sound guest.** With `--lost-after 1s` and a 196 MB file, a guest lost the run and its branch waited again. It then rejoined.

### What else I tried
- 173 random searches over 1,062 runs, with children that die mid-line or repeat a line, guests that are killed, stopped and frozen, runs that are stopped and killed, and a miscount followed by `redo`. They had choices at both ends of 64 bits, 256-bit counts and odd names. Every saved finished branch, and every final total, matched an independent count.
- A million branches, a million names, a count of 4 million digits, a path 200,000 choices deep, and stopping a 100 by 100 board. None took over 10 s.
- Resume files that are cut short, empty or linked, folders that are linked, nested or removed in a run, a puzzle that's edited between runs, and `run` and `status` as children.
- Arguments that look like options or aren't UTF-8, and puzzles with CR LF, a byte-order mark, ragged rows, a full board or a tile in two pieces.
- `nohup`, Ctrl-C through `tee`, a child that floods `give` lines, IPv6, and grandchildren in their own session when `run` or `join` is killed.

I couldn't try a folder that two machines share. `stet doc io.lock` warns that on NFS and SMB, a lock on a folder may keep out only programs on the same machine.

## 2027-01-08, at c84bb6a
The code is as it was, so the bugs above are still open. I looked elsewhere, mainly at the run after a `redo`, and found four more. The first gives a wrong final total. Times are on four cores.

### Bugs, worst first
**1. After a slip is mended, `redo /` and `run` give a wrong final total, without a word.** good.py is examples/queens.py with every column as a choice, so that a node whose last queen is attacked is a dead end. bad.py forgets that test on one row, and only below `/1`. The two have the same name, and a choice is a column in both.

    $ sed -e 's/in choices(path) if/in range(N) if/' \
        -e '/path = unexplored.pop()/a\        if path and path[-1] not in choices(path[:-1]): continue' \
        examples/queens.py > good.py
    $ sed 's/: continue/ and (path[0], len(path)) != (1, 4): continue/' good.py > bad.py
    $ cp bad.py mine.py; timeout 2 tmp/main run -s d -j 4 python3 mine.py 11
    $ cp good.py mine.py; tmp/main redo d / && tmp/main run -s d -j 4 python3 mine.py 11

- Right: `final` and `solutions=2680`, the published count, which good.py gives in a new folder. TICKET.md says that the next `run` searches the prefix afresh, and `/` is the whole search.
- Seen, 15 times out of 20: `final`, exit 0, and a total from 2681 to 2704. It depends on where the first run is stopped. With good.py in both runs, the total was right.
- If the mended program refuses a prefix that's below a dead end, as `tile` does, the search can't be finished. It ends with "the branches that are left have used up their attempts", and again after another `redo /`.
- One could say that the mend changed the choices, since a dead end no longer has any, and NOTES.md does say that `redo` "leaves the branches cut as they were". But README.md only asks that choices mean the same, and a missed dead end is an ordinary way to miscount.

**2. After `redo /`, a deep search takes minutes, where a new folder takes 5 s.**

    $ python3 -c "print('board\n' + '.' * 30001 + '\ntile\n##\ntile once\n#')" > strip.txt
    $ timeout 2 tmp/main run -s d -j 4 tmp/main tile strip.txt
    $ tmp/main redo d / && tmp/main run -s d -j 4 tmp/main tile strip.txt

- Right: `final` and `tilings=15001` in about 5 s, since there are the same nodes to visit.
- Seen, twice: still `partial` when I stopped it after 200 s. With 20,001 cells, which take 2 s, it took 9, 11 and 92 s, and the totals were right. The shallow d810.txt was barely slowed.

**3. One more row of patch makes `tile` hundreds of times slower, with the same cells to fill.** Take the tiles of puzzles/pentominoes.txt, and a board that's 15 wide, with 11 rows of `#` and then 4 rows of `.`.

- Right: `tilings=1472` in 0.2 s, as with 10 rows of `#`. A large patch with a narrow gap beside it is a fair case of SPEC.md's "extend a patch".
- Seen: the right count after 98 s, with 1,798,404,318 nodes in place of 1,789,678. A gap of 3 by 20 took 0.03 s beside 16 rows of `#`, and 57 s beside 17.

**4. On a terminal with `stty tostop`, a child that prints to standard error is killed.** Few terminals have that setting.

    $ stty tostop; tmp/main run -s d -j 1 sh -c 'echo hi >&2; exec python3 examples/queens.py 6'

- Right: `hi`, `final` and `solutions=4`. The run is in the foreground, and README.md says to "print anything else to standard error".
- Seen: "worker 0 needed the terminal" three times, then "no worker is left" and exit 1.

### What else I tried
None of these showed a bug.
- 596 random puzzles with `--wrap-up 1ms`. Each total matched an independent count, and no two with different counts had the same name.
- Resuming and redoing files saved by builds of 01858b9 and d3034ad, and a guest built from d3034ad.
- A resume file of 1.2 GB, through `status`, `redo` and `run`. Stopping a 100 by 100 board of dominoes with `-j 16` worked too, but took 18 s and 9 GB of memory.
- 200 guests at once, `join -j 500`, `run -j 1000`, and guests behind a relay that adds 100 ms each way, or passes on three bytes at a time at most.
- 353 guests that were stopped or killed in turn over 90 s. The run's open files stayed level, and it held about 5 MB.
- Closed and full standard streams, `ulimit -f 0` for `run` and `redo`, one CPU, and replacing the program's file during a run.
- Durations of centuries, malformed prefixes, and the environment, signals and open files that children inherit.
