# tilesplit
Spreads a search whose branches differ enormously in size over several processes, and counts its solutions exactly. It gives each child a *prefix*, a list of choices already made, and asks busy children to give away unexplored prefixes when others fall idle. It recovers the work of children that die, keeps a file from which the search can be resumed, and lets other machines join in. It's for Linux.

## Running it
`stet build` writes the program to tmp/main. This runs its built-in search, `tile`, on every CPU:

    $ tmp/main run --state tmp/scott tmp/main tile puzzles/pentominoes.txt
    final
    nodes=9016271
    tilings=520

Stop it with Ctrl-C, and give the same command to resume. Until every branch is finished, the first line is `partial` and the counts read `tilings>=312`.

`run --state FOLDER [OPTIONS] PROGRAM [ARGUMENT...]` keeps the search in FOLDER/resume.jsonl.

| Option | Meaning | Default |
|-|-|-|
| `-j N` | How many children to run | one for each CPU |
| `--wrap-up TIME` | How long a child may search before it's asked for its counts. A death or a power cut costs about that much of its work | 1m |
| `--attempts N` | How many children may die on a branch on each machine. That machine doesn't get it again until the next run. A worker has as many attempts (see below) | 3 |
| `--new-command` | Resume though the command has changed, as when the program has moved | |
| `-v` | Log each child's process id, and every line to and from it | |
| `--listen HOST:PORT --key FILE` | Accept guests (see below). Each option needs the other | |
| `--lost-after TIME` | How long a guest or the run may go unheard, at least 1s | 1m |

Each of the `-j` *workers* runs one child at a time, and replaces one that dies with a branch at once. A child that dies without a branch uses one of its worker's attempts. Until a child has given the search's name, such a child is replaced at once while attempts are left, so a mistyped command fails at once. From then on the worker waits first, for 1 s and then twice as long each time, up to a minute, and it goes on trying when its attempts are used up. Finishing a branch resets both the wait and the attempts. A run ends for want of workers when all have used up their attempts and no living child has been accepted as ready, unless it's listening and has the search's name.

A `run` or `redo` whose folder is moved goes on saving in that folder. If it's removed, saves fail, and they go on failing while a new folder of that name is in use or has a saved search. `mkdir FOLDER` rescues a run, which takes the new folder at its next save and then keeps others out of it.

`status FOLDER` prints the saved counts, even during a run. With `--tree` it shows who owns each branch.

Both exit with 0 if the counts are final, 1 if they aren't, and 2 for a wrong command line, or a folder or an address that can't be used. `run` exits with 3 if its last save failed. If the counts can't be printed, the exit is 101, or by SIGPIPE for a closed pipe, and `status` will still show them.

## Searching a prefix again
If your search program miscounted below one choice, mend it without changing its name, on your guests' machines too. `redo FOLDER PREFIX` then makes that node and all below it wait again, and takes their counts out. The mend may change anything below PREFIX, since no order names a node there until a child gives it anew. Finished work elsewhere is kept, and the same `run` resumes the search:

    $ tmp/main status tmp/mine --tree
    partial
    n>=742
    / waiting
      /0 finished n=700
      /1 finished n=40
      /10 finished n=2
    $ tmp/main redo tmp/mine /1 && tmp/main run --state tmp/mine ./mine
    partial
    n>=702
    final
    n=753

**It can't take out a part of a finished branch,** since that has just one set of counts. Here it would refuse `/1/5`, and tell you to redo `/1`. A run merges finished branches that adjoin, so most of its finished work soon belongs to `/`, and a final search can only be redone whole. `status --tree` shows what's still separate.

Once it has saved, it prints the counts that remain and exits with 0, even if there was nothing to take out. A count's name goes when no finished branch has it. If the save fails, it prints no counts and exits with 3. When it refuses, it changes nothing and exits with 2, as it also does for a wrong prefix, a damaged resume file, a folder that's in use, or one with no saved search.

An earlier version's `redo` kept the nodes below its prefix. If your mend removed any, give that `redo` again, or `redo /` if it's refused.

## Other machines
A run that listens accepts *guests*, such as a cluster's batch jobs, which may come and go at any time. Make a key, copy it to each machine, and start the run:

    desk$ (umask 077; head -c 32 /dev/urandom > key)
    desk$ tmp/main run --state tmp/big --listen 0.0.0.0:7000 --key key tmp/main tile big.txt
    tilesplit: listening on 0.0.0.0, port 7000
    tilesplit: guest 192.0.2.7:49204 has joined with workers 4, 5

    node$ tmp/main join --to desk.example:7000 --key key -j 2 tmp/main tile big.txt
    tilesplit: joined the run
    tilesplit: the search is final

HOST is a name or an address, and port 0 picks a free one. The run also writes its port to FOLDER/port. Only its own child can give or confirm the search's name, and guests wait for that. With `-j 0`, it starts a child just for the name.

`join --to HOST:PORT --key FILE [-j N] [--retry-for TIME] PROGRAM [ARGUMENT...]` runs N children, by default one for each CPU. Its command may differ from the run's. They're workers like the run's own, with the same orders, line limit, warnings, attempts and waits, except that they also wait after a death with a branch. It exits with:
- 0 when the run tells it that the search is final;
- 1 if it's stopped, gives up connecting, or uses up its attempts before any of its children is ready;
- 2 for a wrong command line, a wrong key, or a child that names a different search.

**Attempts.** A branch has `--attempts` on each *machine*. The run's own workers are one machine, and each guest is another, afresh whenever it connects. A machine that has used them up still gets other work, and any other may get that branch. A run ends for used-up attempts just when every machine that's there to search has used them up on every branch that's left. A machine whose workers are waiting is still there. A guest that's leaving isn't, and nor is the run's own with `-j 0`. With none there, the run waits for guests.

**Leaving.** At SIGINT, SIGTERM or SIGHUP, a guest's children get 10 s to wrap up, and their counts are kept. So have your batch system signal just `join`, and not its children too. Stopping the run wraps them up as well.

A guest is *lost* when its connection breaks, or nothing is heard from it for `--lost-after`. However it goes, its branches wait again without what they handed over, and use no attempt. A guest that loses the run, or whose run ends unfinished, kills its children and tries to connect again. It waits 1 s and then twice as long each time, up to a minute, and gives up after `--retry-for` (default 10m). So resume on the same port, and your guests come back.

Slow children and slow syncs don't make anyone lost. But the run is silent while it parses a line, or encodes and writes a save, which takes seconds at tens of megabytes. Keep `--lost-after` well above that.

**The key** is the file's bytes, at least 16. It's never sent, logged or saved. Every message carries an HMAC-SHA-256 tag that depends on the key, on random numbers that both sides chose for that connection, and on the message's direction and position. So without the key, nobody can get an order, pose as the run, or change, reorder or replay a message. A connection that hasn't shown the key within 5 s is dropped.

These aren't protected:
- Traffic isn't encrypted. Someone on its path can read the search's name, prefixes and counts, and can cut a connection.
- Someone who records a connection, or answers at the run's address, can try guesses at the key, so make it random. The latter can also make `join` exit with 2.
- A flood of connections can delay a new guest, though not the workers that are already in, or a save.
- Whoever has the key is trusted to count correctly.

## Puzzles
`tile PUZZLE` counts the ways to extend a patch to the whole of a board with polyominoes. On the board, `.` is a cell to fill and `#` is the patch. Tiles may be rotated and reflected. A `tile` can be used any number of times, and a `tile once` at most once. Each tile needs its own heading. A blank line after a drawing's first row ends that drawing, and a further row before the next heading is refused. A comment never ends a drawing.

    // This has 18 tilings.
    board
    ####
    #...
    #...
    #...

    tile
    ##

    tile once
    #

The cells are filled along the short side of the smallest rectangle around them, so patch outside that rectangle changes neither the search's name, its counts nor its speed. Other shapes can still be slow, such as a thin L, one of whose arms has to be filled the long way.

Earlier versions went by the whole board. Where that gave a puzzle another name, its old saved search is refused as another search's. Start it again in a new folder.

## Your own search program
It reads orders on standard input, writes reports on standard output, and exits when its input ends. **Flush each line**, or the run waits for it. Print anything else to standard error. examples/queens.py is a whole one:

    $ tmp/main run --state tmp/queens python3 examples/queens.py 10
    final
    solutions=724

A prefix is written as `/3/0/12`, and the root as `/`. Its choices are integers, which have to mean the same in every process and every run.

| Order | The child should |
|-|-|
| `search PREFIX [skip PREFIX...]` | Search that node and all below it, except the skipped nodes and all below those |
| `split` | `give` some unexplored prefixes, best of all shallow ones, or none, and carry on |
| `wrap-up` | `give` all its unexplored prefixes, and say `done` |

Ignore a `split` or a `wrap-up` that arrives between searches.

| Report | Meaning |
|-|-|
| `ready NAME` | The first line. NAME is one word, which should change whenever the search does |
| `give [PREFIX...]` | I've counted nothing at or below these, and won't. Each is strictly below my prefix, and not in anything that I've given or was told to skip |
| `done PREFIX [NAME=COUNT...]` | These are the counts for all of my branch that I didn't give away. Each is a natural number of any size that the line has room for |

A child owes `ready` from its start, a `give` or `done` from each `split`, and `done` from a `wrap-up`. A `done` settles everything. When an answer has been owed for 5 s, the run logs one warning, with the child's process id. There's no time limit, and a late answer counts as usual. If you kill the child, its branch is recovered.

A child's line may have 67,108,864 bytes (64 MiB), not counting its newline, so spread a large gift over several `give` lines. One byte more breaks the protocol, and no part of that line has any effect. Orders have no limit.

A child that breaks the protocol is killed, and treated like any other that died.

## Known limits
- **`redo` often can't take an early choice,** since a run has merged it into a larger finished branch (see above). The only way on is to redo all of that branch.
- **An unmended guest spoils a `redo`.** The search's name stays, so a guest with the old program is accepted, and the final total can be wrong with no warning. Guests come back by themselves, so mend or stop each of them before you resume.
- **A guest that's stopped can lose its work in hand,** if its children get the signal too, or the run is frozen for the guest's 10 s. Up to `--wrap-up` of each child's work is then searched again.
- **Something that isn't a run can send guests away for good.** A plain echo server at the run's address makes `join` exit with 2 and "wrong key".
- **A large save can lose a sound guest,** as a 196 MB file did with `--lost-after 1s`. Its branches wait again, and it rejoins.
- **On a terminal with `stty tostop`, a child that prints to standard error is killed,** and the log says that it "needed the terminal". Give `stty -tostop`, or send standard error to a file.
- **A folder that two machines share is untried.** On NFS and SMB, its lock may only keep out runs on the same machine.
- **Stopping a very deep and wide search is costly.** A 100 by 100 board of dominoes with `-j 16` took 18 s and 9 GB of memory.

## What's proved
**The tree of branches**
- Every path of the search is always in exactly one finished, assigned or waiting branch.
- Each time a branch is assigned, one `search` order is made for that child, with the branch's prefix and all that it skips. No other `search` orders are made.
- From a child that has kept to the protocol, a `give` is accepted exactly when each prefix is still its giver's to give, and then just those subtrees leave its branch.
- A `done` is accepted exactly when it comes from the branch's owner, unless that child has broken the protocol. It adds just its counts, and marks just that branch's paths as counted. Nothing else in a run changes the counts.
- When a child dies, what it still owned goes back to waiting, and that excludes whatever it had handed over.
- So if each `done` is true of its branch, the total stays exact, and a final total is the true number of solutions.

**Keeping workers busy**

These leave out a worker whose guest is leaving, and the one that `-j 0` has for the name.
- Until a run is told to stop, no worker is left idle while a waiting branch has attempts left on its machine. If one is still idle, every busy worker that's due for a `split` is asked for work. When one is due is only tested.
- A run never ends while a branch is assigned. While one is waiting, it only ends if it's told to stop, has no workers left or has used up the attempts (see below).
- It only ends for want of workers when each of its own has used up its attempts, and no worker has a child that's ready and has kept to the protocol. A listening run never does once the search has its name. Counting a worker's attempts is only tested.
- Once the search has its name, and until the run is told to stop, a child is started for exactly the workers that have none and have no wait left. There's no wait after the run's own child dies with a branch, and one of 1 s to a minute after any other death. That it doubles and is reset is only tested.
- Once no branch is assigned, waiting workers don't hold up a run that's told to stop or has nothing left to search.

**A branch's attempts**
- A death with a branch uses one of its attempts on that worker's machine, unless the worker is leaving, and none on any other machine. A gift starts with all of its own.
- No worker is given a branch whose attempts are used up on its machine.
- Once the search has its name, and until the run is told to stop, it ends for used-up attempts exactly when branches are waiting, none is assigned, some machine is there, and each that's there has used them up on every waiting branch.
- A worker keeps its machine until its guest goes, and a guest's is never the run's own. That each connection is one new machine is only tested.

**Who is listened to**
- A child gets no orders and adds no counts until it has given the search's name, and that name never changes.
- Once a child is caught breaking the protocol, nothing more that it says has any effect.
- No line of more than 64 MiB is taken for a report, and no more than that is held of an unfinished one. The byte that takes it past the limit breaks the protocol, and leaves the tree as it was. That a line within the limit is read is only tested.

**Guests**
- All that's proved of the tree and the total holds for guests' workers too.
- Only the run's own child can give or confirm the search's name, and until then no branch is assigned.
- Once the run has noted that a worker is leaving, it gets no new branch, and its child's death uses no attempt.
- When the run drops a guest, the counts don't change, and that guest is left with no branch and no worker. That its branches then use no attempt is only tested, and so is noticing that a guest is leaving or lost.
- What a guest says about a child that isn't its own changes neither the tree nor the workers.
- Once receiving from a connection has failed, no more messages come from it.
- The check on a message's tags only passes bytes that have the right tag for their position, and each position is used once. That every message gets this check is only tested, and so is that tags depend on the key, the connection and the direction.

**Warnings**
- An answer is owed from the start or the order that calls for it. A `give` settles just a `split`, and any other line settles all that's owed.
- An answer becomes overdue exactly when it has been owed for 5 s. That each overdue answer gets just one warning is only tested.
- Logging the warnings changes neither the tree nor the workers, and doesn't signal or write to any child.

**Saving and resuming**
- A save writes the whole tree, and only after a child has given the search's name. From then on it's only skipped if the run remembers having saved the same. That nothing but a successful save sets that memory is only tested.
- If the resume file is accepted, its branches cover the search without overlap, and the run goes on with the saved name, the saved counts and the same paths left to search. That a file which `run` wrote is always accepted is only tested.
- The resume file is saved through the open folder that was locked, and not by its path. A save only goes to another folder once the run has locked that and found no resume file there. That an open folder follows a move, and that a run only leaves one that was removed, are only tested.
- The pause that's chosen after a save is at most a minute.

**Searching a prefix again**
- If the saved tree is sound, a prefix is refused exactly when it was counted as part of a larger finished branch, as most soon are (see above). That nothing else causes a needless refusal is only tested.
- In what `redo` saves, nothing at or below the prefix is finished. Every other finished branch keeps its paths and its counts, all the rest wait, and the command and the search's name stay.
- None of the branches that it saves starts at or skips a node below the prefix, or a node that the old file didn't name. That the next run's orders name only those nodes and new gifts is only tested.
- So if the finished branches elsewhere have true counts, the total is exact, however wrong it was below the prefix. That a run saves each count with the right branch is only tested.
- It starts no child. It tries just one save, or none if it refuses. That a save is all or nothing is only tested.
- If the save succeeds, it prints the summary of what it saved, and otherwise nothing.

**What's printed**
- The summary begins with `final` exactly when no branch is waiting or assigned.
- The lines after that are the totals of the finished branches, one for each name, digit for digit. They have `>=` exactly when the summary isn't final. Whether a name whose total is 0 gets a line is only tested: a reported `tilings=0` does, and a name that `redo` took out doesn't.
- A count is read exactly, whatever its size.

**Where the proofs stop.** They're about each step: planning, hearing a report, burying a child, saving, loading and printing. The event loop that takes those steps in turn is only tested, and so is all of this:
- The text of orders, reports and prefixes, and cutting a child's output into lines and words.
- A worker's attempts, that the deepest branch goes first, restarting children before the search has its name, asking them to wrap up, and that a run comes to an end.
- That finished branches which adjoin are merged.
- Processes, signals, open files, the folder's lock, that a save is made when it's due, and that a save survives a power cut.
- Listening, keeping strangers out, the timers on a connection, and all of `join`, including that no child outlives it.
- The command line, exit codes and `status --tree`.
- Reading a puzzle, the built-in search, that its name changes with the puzzle, and that its lines are within the limit.

Tests simulate children that race, die, fail to start and answer late, runs that are stopped and resumed, mends that add and remove dead ends, redos that race or are cut short, folders that are moved, removed and replaced, guests that are faulty, killed, frozen and cut off, power cuts and slow or failing disks, and compare the built-in search with a plain count on generated puzzles. Scripts kill and freeze real processes, replay and alter real connections, crowd a run with strangers, close a real terminal, limit the open files, print lines at and past the limit, replace real folders, time searches with 300,000 branches or 15,000 levels, resume and redo a file that an earlier version saved, and compare with published counts.

**Checked at run time:** the resume file's checksum and tree, and that the command and the search's name are the saved ones.

**Trusted:** that a search program counts its own branch correctly, and changes its name whenever its search changes, and that HMAC-SHA-256 can't be forged. No cryptographer has reviewed the protocol, or Stet's SHA-256.

## Speed
On four cores, the 1,031,151,241 domino tilings of an 8 by 10 board take 16 s, with all four busy throughout. The coordinator's own work grows about in step with the size of the tree. A search that hands over 300,000 branches at once takes 3 s, and so does loading a 40 by 40 board's file of about 100,000 deep branches (160 MB). A `redo` of such a file takes about 5 s. Through a guest on the same machine, those 300,000 branches take 5 s.
