# tilesplit
tilesplit counts the solutions of a large search exactly, such as the ways to extend a patch of tiles. The branches of such a search differ enormously in size, so they can't be shared out fairly in advance. tilesplit runs several copies of a search program, its *children*, and gives each a *prefix*, which is a list of choices already made. When one falls idle, it asks the busy ones to give away prefixes that they haven't explored.

It recovers the work of children that die, keeps a file from which the search can be resumed, and lets other machines join in. A search for polyomino tilings is built in, and you can bring your own. It runs on Linux.

The last sections give its [known limits](#known-limits), [what is proved](#what-is-proved) and [what is only tested](#what-is-only-tested).

## Running a search
In this folder, `stet build` writes the program to tmp/main. This command counts the ways to put the twelve pentominoes around a square. It runs the built-in search, `tile`, on every CPU, and keeps its progress in the folder tmp/scott:

    $ tmp/main run --state tmp/scott tmp/main tile puzzles/pentominoes.txt
    final
    nodes=9016271
    tilings=520

You can stop a run with Ctrl-C, and give the same command to resume it. Until every branch is finished, the first line is `partial` and the counts read like `tilings>=312`.

The full form is `run --state FOLDER [OPTIONS] PROGRAM [ARGUMENT...]`, and it saves the search in FOLDER/resume.jsonl.

| Option | Meaning | Default |
|-|-|-|
| `-j N` | How many children to run | one for each CPU |
| `--wrap-up TIME` | How long a child may search before it's asked for its counts. A death or a power cut costs about that much of its work | 1m |
| `--attempts N` | How many attempts a branch has on each machine, and how many a worker has (see below) | 3 |
| `--new-command` | Resume though the command has changed, as when the program has moved | |
| `-v` | Log each child's process id, and every line to and from it | |
| `--listen HOST:PORT --key FILE` | Accept [other machines](#other-machines). Each option needs the other | |
| `--lost-after TIME` | How long a guest or the run may go unheard, at least 1s | 1m |

`status FOLDER` prints the saved counts, even during a run. With `--tree` it also shows who owns each branch.

`run` and `status` exit with 0 if the counts are final, and with 1 if they aren't. They exit with 2 for a wrong command line, or for a folder or an address that can't be used. `run` exits with 3 if its last save failed. If the counts can't be printed, the exit is 101, or by SIGPIPE for a closed pipe, and `status` will still show them.

### When a child dies
Each of the `-j` *workers* runs one child at a time. A child's first line gives the search's *name*, which keeps one search's counts from being taken for another's.

**A child that dies with a branch** is replaced at once, and uses one of the branch's attempts. A machine that has used them up doesn't get that branch again until the next run. The rest is still searched, and if no machine can finish the branch, the run ends with a partial total.

**A child that dies without a branch** uses one of its worker's attempts. Until the search has its name, such a child is replaced at once while attempts are left, so a mistyped command fails at once. From then on the worker waits first, for 1 s and then twice as long each time, up to a minute, and it goes on trying when its attempts are used up. Finishing a branch resets both the wait and the attempts.

A run ends for want of workers when all have used up their attempts and no living child has been accepted as ready, unless it's listening and has the search's name.

### When the folder is moved or removed
A `run` or `redo` whose folder is moved goes on saving in that folder. If it's removed, saves fail, and they go on failing while a new folder of that name is in use or has a saved search. `mkdir FOLDER` rescues a run, which takes the new folder at its next save and then keeps others out of it.

## Puzzles
`tile PUZZLE` counts the ways to extend a patch to the whole of a board with polyominoes. On the board, `.` is a cell to fill and `#` is the patch. Tiles may be rotated and reflected. A `tile` can be used any number of times, and a `tile once` at most once.

    // This has 18 tilings.
    board
    ####
    #...
    #...
    #...

    tile
    ##

    tile once
    #

Each tile needs its own heading. A blank line after a drawing's first row ends that drawing, and a further row before the next heading is refused. A comment never ends a drawing.

The cells are filled along the short side of the smallest rectangle around them, so patch outside that rectangle changes neither the search's name, its counts nor its speed.

## Your own search program
A search program reads orders on standard input, writes reports on standard output, and exits when its input ends. **Flush each line**, or the run waits for it. Print anything else to standard error. examples/queens.py is a whole one:

    $ tmp/main run --state tmp/queens python3 examples/queens.py 10
    final
    solutions=724

A prefix is written as `/3/0/12`, and the root as `/`. Its choices are integers, which have to mean the same in every process and every run.

| Order | The child should |
|-|-|
| `search PREFIX [skip PREFIX...]` | Search that node and all below it, except the skipped nodes and all below those |
| `split` | `give` some unexplored prefixes, best of all shallow ones, or none, and carry on |
| `wrap-up` | `give` all its unexplored prefixes, and say `done` |

Ignore a `split` or a `wrap-up` that arrives between searches.

| Report | Meaning |
|-|-|
| `ready NAME` | This is the first line. NAME is one word, which should change whenever the search does |
| `give [PREFIX...]` | I've counted nothing at or below these, and won't. Each is strictly below my prefix, and not in anything that I've given or was told to skip |
| `done PREFIX [NAME=COUNT...]` | These are the counts for all of my branch that I didn't give away. Each is a natural number of any size that the line has room for |

A child owes `ready` from its start, a `give` or `done` from each `split`, and `done` from a `wrap-up`. A `done` settles everything. When an answer has been owed for 5 s, the run logs one warning, with the child's process id. There's no time limit, and a late answer counts as usual. If you kill the child, its branch is recovered.

A child's line may have 67,108,864 bytes (64 MiB), not counting its newline, so spread a large gift over several `give` lines. One byte more breaks the protocol, and no part of that line has any effect. Orders have no limit.

A child that breaks the protocol is killed, and treated like any other that died.

## Searching a prefix again
If your search program miscounted below one choice, mend it without changing its name. `redo FOLDER PREFIX` then makes that node and all below it wait again, and takes their counts out. The mend may change anything below PREFIX, since no order names a node there until a child gives it anew. Finished work elsewhere is kept, and the next `run` resumes the search.

This example is a tiny search program that miscounts `/1` as 40. Its first child also dies, which leaves the search unfinished:

    $ cat > tmp/mine.sh <<'END'
    echo ready mine
    while read order; do
      case $order in
        "search /") echo give /0 /1; exit 1 ;;
        "search /0") echo done /0 n=700 ;;
        "search /1") echo done /1 n=40 ;;
        "search / skip /0 /1") echo done / n=2 ;;
      esac
    done
    END
    $ tmp/main run --state tmp/mine -j 1 --attempts 1 sh tmp/mine.sh 2> /dev/null
    partial
    n>=740
    $ tmp/main status tmp/mine --tree
    partial
    n>=740
    / waiting
      /0 finished n=700
      /1 finished n=40

These commands mend it, take out `/1`, and finish the search:

    $ sed -i s/n=40/n=51/ tmp/mine.sh
    $ tmp/main redo tmp/mine /1
    partial
    n>=700
    $ tmp/main run --state tmp/mine sh tmp/mine.sh
    final
    n=753

Once `redo` has saved, it prints the counts that remain and exits with 0, even if there was nothing to take out. A count's name goes when no finished branch has it. If the save fails, it prints no counts and exits with 3. It changes nothing and exits with 2 for a wrong prefix, a damaged resume file, a folder that's in use or has no saved search, or a prefix that it has to refuse. Read its [limits](#known-limits) before you rely on it.

## Other machines
A run that listens accepts *guests*, such as a cluster's batch jobs, which may come and go at any time. They have to show a key. This example runs both sides on one machine, and `-j 0` leaves all the searching to the guest:

    $ (umask 077; head -c 32 /dev/urandom > tmp/key)
    $ tmp/main run --state tmp/shared -j 0 --listen 127.0.0.1:7000 --key tmp/key \
        tmp/main tile puzzles/dominoes.txt > tmp/total 2> tmp/log &
    $ tmp/main join --to 127.0.0.1:7000 --key tmp/key -j 2 \
        tmp/main tile puzzles/dominoes.txt 2> tmp/guest.log
    $ wait; cat tmp/total
    final
    nodes=75690367
    tilings=12988816

To use several machines, copy the key to each, listen on `0.0.0.0:7000`, and give each `join` the run's host.

HOST is a name or an address, and port 0 picks a free one. The run also writes its port to FOLDER/port. Only its own child can give or confirm the search's name, and guests wait for that. With `-j 0`, it starts a child just for the name.

`join --to HOST:PORT --key FILE [-j N] [--retry-for TIME] PROGRAM [ARGUMENT...]` runs N children, by default one for each CPU. Its command may differ from the run's. Its workers are like the run's own, with the same orders, line limit, warnings, attempts and waits, except that they also wait after a death with a branch. It exits with:
- 0 when the run tells it that the search is final;
- 1 if it's stopped, gives up connecting, or uses up its attempts before any of its children is ready;
- 2 for a wrong command line, a wrong key, or a child that names a different search.

**Machines.** For a branch's attempts, the run's own workers are one machine, and each guest is another, afresh whenever it connects. A machine that has used up a branch's attempts still gets other work, and any other may get that branch. A run ends for used-up attempts just when every machine that's there to search has used them up on every branch that's left. A machine whose workers are waiting is still there. A guest that's leaving isn't, and nor is the run's own with `-j 0`. With none there, the run waits for guests.

**Leaving.** At SIGINT, SIGTERM or SIGHUP, a guest's children get 10 s to wrap up, and their counts are kept. Stopping the run wraps them up as well.

**Being lost.** A guest is lost when its connection breaks, or nothing is heard from it for `--lost-after`. Slow children and slow syncs don't make anyone lost. However a guest goes, its branches wait again without what they handed over, and use no attempt.

A guest that loses the run, or whose run ends unfinished, kills its children and tries to connect again. It waits 1 s and then twice as long each time, up to a minute, and gives up after `--retry-for` (default 10m). So if you resume on the same port, your guests come back.

**The key** is the file's bytes, and has to have at least 16. It's never sent, logged or saved. Every message carries an HMAC-SHA-256 tag that depends on the key, on random numbers that both sides chose for that connection, and on the message's direction and position. So without the key, nobody can get an order, pose as the run, or change, reorder or replay a message. A connection that hasn't shown the key within 5 s is dropped.

## Speed
On four cores, the 1,031,151,241 domino tilings of an 8 by 10 board take 16 s, with all four busy throughout. The run's own work grows about in step with the size of the tree. A search that hands over 300,000 branches at once takes 3 s, and so does loading a 40 by 40 board's file of about 100,000 deep branches (160 MB). A `redo` of such a file takes about 5 s. Through a guest on the same machine, those 300,000 branches take 5 s.

## Known limits
**Running**
- On a terminal with `stty tostop`, a child that prints to standard error is killed, and the log says that it "needed the terminal". Give `stty -tostop`, or send standard error to a file.
- A folder that two machines share is untried. On NFS and SMB, its lock may only keep out runs on the same machine.
- Stopping a very deep and wide search is costly. A 100 by 100 board of dominoes with `-j 16` took 18 s and 9 GB of memory.
- `tile` is slow on some shapes, such as a thin L, one of whose arms has to be filled the long way.

**Searching a prefix again**
- `redo` can't take out a part of a finished branch, since that has just one set of counts. In the example above it would refuse `/1/5`, and tell you to redo all of `/1`. A run merges finished branches that adjoin, so most of its finished work soon belongs to `/`. An early choice is therefore often refused, and a final search can only be redone whole. `status --tree` shows what's still separate.
- An unmended guest spoils a `redo`. The search's name stays, so a guest with the old program is accepted, and the final total can be wrong with no warning. Guests come back by themselves, so mend or stop each of them before you resume.

**Guests**
- A guest that's stopped loses its work in hand if its children get the signal too, so have your batch system signal just `join`. It also does if the run is frozen or saving for the guest's whole 10 s. Up to `--wrap-up` of each child's work is then searched again.
- The run is silent while it parses a line, or encodes and writes a save, which takes seconds at tens of megabytes. That can lose a sound guest, as a 196 MB file did with `--lost-after 1s`. Its branches wait again, and it rejoins. Keep `--lost-after` well above that time.

**What the key doesn't protect**
- Traffic isn't encrypted. Someone on its path can read the search's name, prefixes and counts, and can cut a connection.
- Someone who records a connection, or answers at the run's address, can try guesses at the key, so make it random.
- Whatever answers at the run's address can send guests away for good. Even a plain echo server makes `join` exit with 2 and "wrong key".
- A flood of connections can delay a new guest, though not the workers that are already in, or a save.
- Whoever has the key is trusted to count correctly.

**Searches that an earlier version saved**
- An earlier `redo` kept the nodes below its prefix. If your mend removed any, give that `redo` again, or `redo /` if it's refused.
- An earlier `tile` chose its direction by the whole board. Where that gave a puzzle another name, its saved search is refused as another search's, and you have to start it again in a new folder.

## What is proved
`stet prove` proves everything in this section, for every input. The proofs are about the steps that a run takes: planning, hearing a report, noting a death, saving, loading and printing.

**The tree of branches**
- Every path of the search is always in exactly one finished, assigned or waiting branch.
- Each time a branch is assigned, one `search` order is made for that child, with the branch's prefix and all that it skips. No other `search` orders are made.
- From a child that has kept to the protocol, a `give` is accepted exactly when each prefix is still its giver's to give, and then just those subtrees leave its branch.
- A `done` is accepted exactly when it comes from the branch's owner, unless that child has broken the protocol. It adds just its counts, and marks just that branch's paths as counted. Nothing else in a run changes the counts.
- When a child dies, what it still owned goes back to waiting, and that excludes whatever it had handed over.
- So if each `done` is true of its branch, the total stays exact, and a final total is the true number of solutions.

**Keeping workers busy**

These leave out a worker whose guest is leaving, and the one that `-j 0` has for the name.
- Until a run is told to stop, no worker is left idle while a waiting branch has attempts left on its machine. If one is still idle, every busy worker that's due for a `split` is asked for work.
- A run never ends while a branch is assigned. While one is waiting, it only ends if it's told to stop, has no workers left or has used up the branches' attempts.
- It only ends for want of workers when each of its own has used up its attempts, and no worker has a child that's ready and has kept to the protocol. A listening run never does once the search has its name.
- Once the search has its name, and until the run is told to stop, a child is started for exactly the workers that have none and have no wait left. There's no wait after the run's own child dies with a branch, and one of 1 s to a minute after any other death.
- Once no branch is assigned, waiting workers don't hold up a run that's told to stop or has nothing left to search.

**A branch's attempts**
- A death with a branch uses one of its attempts on that worker's machine, unless the worker is leaving, and none on any other machine. A gift starts with all of its own.
- No worker is given a branch whose attempts are used up on its machine.
- Once the search has its name, and until the run is told to stop, it ends for used-up attempts exactly when branches are waiting, none is assigned, some machine is there, and each that's there has used them up on every waiting branch.
- A worker keeps its machine until its guest goes, and a guest's is never the run's own.

**Who is listened to**
- A child gets no orders and adds no counts until it has given the search's name, and that name never changes.
- Once a child is caught breaking the protocol, nothing more that it says has any effect.
- No line over the limit is taken for a report, and no more than the limit is held of an unfinished one. The byte that takes it past the limit breaks the protocol, and leaves the tree as it was.

**Guests**
- All that's proved of the tree and the total holds for guests' workers too.
- Only the run's own child can give or confirm the search's name, and until then no branch is assigned.
- Once the run has noted that a worker is leaving, it gets no new branch, and its child's death uses none of its branch's attempts.
- When the run drops a guest, the counts don't change, and that guest is left with no branch and no worker.
- What a guest says about a child that isn't its own changes neither the tree nor the workers.
- Once receiving from a connection has failed, no more messages come from it.
- The check on a message's tags only passes bytes that have the right tag for their position, and each position is used once.

**Warnings**
- An answer is owed from the start or the order that calls for it. A `give` settles just a `split`, and any other line settles all that's owed.
- An answer becomes overdue exactly when it has been owed for 5 s.
- Logging the warnings changes neither the tree nor the workers, and doesn't signal or write to any child.

**Saving and resuming**
- A save writes the whole tree, and only after a child has given the search's name. From then on it's only skipped if the run remembers having saved the same.
- If the resume file is accepted, its branches cover the search without overlap, and the run goes on with the saved name, the saved counts and the same paths left to search.
- The resume file is saved through the open folder that was locked, and not by its path. A save only goes to another folder once the run has locked that and found no resume file there.
- The pause that's chosen after a save is at most a minute.

**Searching a prefix again**
- If the saved tree is sound, a prefix is refused exactly when it was counted as part of a larger finished branch.
- In what `redo` saves, nothing at or below the prefix is finished. Every other finished branch keeps its paths and its counts, all the rest wait, and the command and the search's name stay.
- None of the branches that it saves starts at or skips a node below the prefix, or a node that the old file didn't name.
- So if the finished branches elsewhere have true counts, the total is exact, however wrong it was below the prefix.
- It starts no child. It tries just one save, or none if it refuses.
- If the save succeeds, it prints the summary of what it saved, and otherwise nothing.

**What's printed**
- The summary begins with `final` exactly when no branch is waiting or assigned.
- The lines after that are the totals of the finished branches, one for each name, digit for digit. They have `>=` exactly when the summary isn't final.
- A count is read exactly, whatever its size.

## What is only tested
Nothing in this section is proved. That includes the event loop, which takes the proved steps in turn, and that a run comes to an end.

**Workers and attempts**
- The deepest branch goes first, a child is asked to split or to wrap up when that's due, and finished branches that adjoin are merged.
- A worker's attempts are counted rightly, its wait doubles and is reset, and its child is restarted before the search has its name.
- Processes, signals and open files are handled as described, and no child outlives its `run` or its `join`.

**Lines and warnings**
- Orders, reports and prefixes are written and read rightly, and a child's output is cut into the right lines and words. A line within the limit is read.
- Each overdue answer gets just one warning.

**Guests**
- Each connection is one new machine, which doesn't inherit the deaths of a guest that has gone.
- The run notices that a guest is leaving or lost, and a dropped guest's branches use no attempt.
- Every message has its tags checked, and the tags depend on the key, the connection and the direction.
- Listening, keeping strangers out, the timers on a connection and all of `join` work as described.

**Saving and resuming**
- A save is made when it's due, is all or nothing, and survives a power cut. Nothing but a successful save makes the run remember having saved.
- A run saves each count with the right branch, and a file that it wrote is always accepted.
- The folder's lock keeps others out, an open folder follows a move, and a run only leaves a folder that was removed. The port is written to FOLDER/port.

**Searching a prefix again**
- Nothing else makes `redo` refuse needlessly.
- The next run's orders name only the nodes that `redo` saved, and new gifts.

**The commands**
- The command line, the exit codes and `status --tree` are as described.
- A reported `tilings=0` gets a line in the summary, and a name that `redo` took out doesn't.
- `tile` reads a puzzle and counts its tilings rightly. Its name changes with the puzzle, and its lines are within the limit.

`stet test` simulates children that race, die, fail to start and answer late, and runs that are stopped and resumed. It tries mends that add and remove dead ends, redos that race or are cut short, and folders that are moved, removed and replaced. Its guests are faulty, killed, frozen and cut off, and its disks are slow, fail and lose power. It also compares the built-in search with a plain count on generated puzzles. The tests of whole commands are in src/end_to_end/.

`stet test --scripts` also runs the built program, by the scripts in test/. They kill and freeze real processes, replay and alter real connections, crowd a run with strangers, close a real terminal, limit the open files, print lines at and past the limit, and replace real folders. They also time searches with 300,000 branches or 15,000 levels, resume and redo a file that an earlier version saved, and compare with published counts.

## What is checked or trusted
Each time a search is resumed, the program checks the resume file's checksum and tree, and that the command and the search's name are the saved ones.

It trusts that a search program counts its own branch correctly, and changes its name whenever its search changes. It also trusts that HMAC-SHA-256 can't be forged. No cryptographer has reviewed the protocol, or Stet's SHA-256.
