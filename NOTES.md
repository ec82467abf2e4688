# Notes

## Rules that must always hold
1. No part of my search is lost or searched for the total twice. Every path is in exactly one finished, assigned or waiting branch, and what a child handed over before it died isn't searched again with the rest of its branch.
2. Nothing that a child counted goes in my total unless it finished its branch, and a total is called final only when every branch is finished.
3. My counts are exact, however large they get.
4. However a run is stopped and resumed, and however guests come, go, freeze or return, my final total is what one unbroken run on one machine would count.
5. A run never mixes in another search, and never overwrites one in a folder that has replaced its own.
6. My counts and my tree are never changed by any part of an over-long line, by a connection that's lost, or by anyone without the key. Nor does anyone get an order without it.
7. A run never gives up for want of workers while a living child could take the work.
8. Deaths on one machine never keep a branch from another.
9. A warning changes nothing: no child is killed and no branch is moved because of it.
10. No child outlives its `run` or its `join`, and no process outlives the child that started it.
11. After a `redo` succeeds, nothing at or below its prefix is finished. If my mend changed nothing outside that prefix, my final total is what a new folder would give.
12. A `redo` that's cut short at any moment has either done all of its job or none of it.

## Other rules
**Children and their lines**
- A choice is a 64-bit integer, whose meaning is up to the search program.
- A search may report several named counts, such as one for each size of patch, and each is added up separately.
- A line may end in CR LF, and the CR counts toward its limit. A last line that has no newline is ignored.
- A prefix that's too long for a line can't be spread, so the child that prints it is killed.
- A child that owes answers to both a `split` and a `wrap-up` gets a warning for each. A warning that falls due during a save comes after it, if the answer hasn't come by then.
- `tile` counts rotated and reflected tilings separately, and takes a shape that's listed twice for two different tiles. Its `nodes` is the number of partial tilings that it visited.

**Workers**
- A worker gets the deepest waiting branch that has attempts left on its machine.
- While a worker is idle and nothing can be assigned to it, every child that has had its branch for 20 ms is asked to split, with one request outstanding at a time.
- A worker that used up its attempts before the search had its name starts a child again as soon as another gives the name. Its first wait after that is 1 s.
- A worker that has used up its attempts doesn't keep the run going with a child that's yet to say `ready`. It gets one attempt back when its child dies with a branch, so that the replacement is tried.
- A machine whose children can't start is still there to search. So a listening run can wait without end for its own workers, or for a guest that once had a ready child.
- With `-j 0`, the child's input is closed once it has given the name, and it has 1 s to exit.
- At SIGINT, SIGTERM or SIGHUP, a run's children get 10 s to wrap up. Another signal, 200 ms or more after the first, kills them at once. The search is saved either way.
- If the limit on open files has no room for `-j` children, at five files each and 64 to spare, fewer are run, and the run says so.

**The folder**
- A changed tree is saved about once a second, or less often if saving is slow, but with at most a minute between saves. A save that fails is logged and tried again, and the search goes on.
- `run` prints no counts until a child has given the search's name, even if the saved search is finished.
- Only one `run` or `redo` at a time can use a folder. Another is refused at once.
- A run only notices that its folder was removed when it next has a change to save. Until then, another run can take a new folder of that name. It never makes the folder again, and doesn't write FOLDER/port again.
- Any resume file in that new folder counts as a saved search, even a damaged one or a copy of the run's own. A move to another disk is a copy and a removal.
- `redo` puts the branches below its prefix back into the one that has the prefix's node, even if none was finished. It can't tell whether the search has that node, so a prefix that no child gave doesn't become a branch.
- `redo` saves even if it has nothing to take out. If its folder was removed, it exits with 3, even if there's a new one. After any exit with 3, it's safe to give the command again.

**Guests**
- If HOST has several addresses, the run listens on the first that it can. FOLDER/port stays when the run ends, and a run that can't write it exits with 2.
- Connections only get the open files that the run's children and saves leave, but at least 8. When those are taken, or 1,024 strangers are waiting, the oldest stranger makes way for the next. If guests have them all, a new one has to try again later.
- `join` tries to connect at once when it starts. Its last wait is cut short, for one more try when `--retry-for` is up. Something that answers without a run's greeting counts as no run.
- A guest's workers get the lowest free numbers after the run's own, and fresh attempts and waits each time that it connects. They go by the run's `--attempts`, `--wrap-up` and `--lost-after`, and warnings about them go to the run's log.
- With three attempts, a mistyped `join` takes 3 s to fail. Once any of its children has been ready, in any run, `join` never exits for want of attempts.
- A listening run doesn't wait for another guest once the machines that are there have used up their attempts. So with `-j 0`, a faulty guest that's alone ends the run.
- A guest's child that's killed just before its `join` is signaled uses an attempt of its branch.
- A stopped `join` whose wrap-up finishes the search exits with 0.
