# Notes

## Open questions about the spec
- **Is a machine "there to search" while none of its children can start?** It's taken to be, since its workers go on trying, and deaths elsewhere mustn't keep a branch from it. So a listening run can wait without end for its own workers, or for a guest that once had a ready child. Only `-j 0` and a guest that's leaving or lost aren't there.
- **Which search program?** The spec names none, and gives no way to talk to one. Any program that speaks the line protocol in README.md will do, and one for polyominoes comes built in. A program that the mathematician already has needs to be taught that protocol.
- **What is a choice?** It's taken to be a 64-bit integer, whose meaning is up to the search program.
- **Why "counts", in the plural?** A search may report several named counts, such as one for each size of patch. Each is added up separately, and may be of any size.
- **What about a branch that kills every child?** It gets a few attempts on each machine. The rest is still searched, and the run ends without a final total.

## Rules that must always hold
1. No part of my search is lost or searched for the total twice: every path is in exactly one finished, assigned or waiting branch.
2. Nothing that a child counted goes in my total unless it finished its branch.
3. What a child handed over before it died isn't searched again with the rest of its branch.
4. A total is called final only when every branch is finished.
5. My counts are exact, however large they get.
6. However a run is stopped, resuming it gives the total that an unbroken run would, and never mixes in another search.
7. A child's over-long line never changes my counts or my tree, even in part.
8. A run never gives up for want of workers while a living child could take the work.
9. A warning changes nothing: no child is killed and no branch is moved because of it.
10. However guests come, go, freeze or return, my final total is what one machine would count. Nothing more is taken from a connection once it's lost.
11. Without the key, nobody gets an order or changes my counts or my tree.
12. No child outlives its `join`.
13. After a `redo` succeeds, nothing at or below its prefix is finished.
14. A `redo` that's cut short at any moment has either done all of its job or none of it.
15. After a `redo`, my final total is what a new folder would give, if my mend changed nothing outside its prefix.
16. A run never overwrites a search in a folder that has replaced its own.
17. Deaths on one machine never keep a branch from another.

## Other rules
- A child reports counts only when it's done, so its partial count dies with it. A last line that has no newline is ignored.
- A line may end in CR LF, and the CR counts toward its limit.
- A prefix that's too long for a line can't be spread, so the child that prints it is killed like any other.
- A worker gets the deepest waiting branch that has attempts left on its machine.
- A gift is a new branch, with all its attempts. Attempts aren't saved, so each run starts afresh.
- While a worker is idle and nothing can be assigned to it, every child that has had its branch for 20 ms is asked to split, with one request outstanding at a time.
- A worker that used up its attempts before the search had its name starts a child again as soon as another gives the name. Its first wait after that is 1 s.
- A worker that has used up its attempts gets one back when its child dies with a branch, so that the run doesn't end before the replacement has been tried.
- Once every worker has used up its attempts, a child that's yet to say `ready` doesn't keep the run going.
- A child that owes answers to both a `split` and a `wrap-up` gets a warning for each. A warning that falls due during a save comes after it, if the answer hasn't come by then.
- If the limit on open files has no room for `-j` children, at five files each and 64 to spare, fewer are run, and the run says so.
- At SIGINT, SIGTERM or SIGHUP, children get 10 s to wrap up. Another signal, 200 ms or more after the first, kills them at once. The search is saved either way.
- A child's own processes are killed when it dies, and all of them are when the coordinator does.
- A changed tree is saved about once a second, or less often if saving is slow, but with at most a minute between saves. A save that fails is logged and tried again, and the search goes on.
- `run` saves nothing and prints no counts until a child has given the search's name, even if the saved search is finished.
- A resume file whose branches overlap or leave a gap is refused, even if its checksum is right.
- Only one `run` or `redo` at a time can use a folder. Another is refused at once.
- A run only notices that its folder was removed when it next has a change to save. Until then, another run can take a new folder of that name. It never makes the folder again, and doesn't write FOLDER/port again.
- Any resume file in that new folder counts as a saved search, even a damaged one or a copy of the run's own. A move to another disk is a copy and a removal.
- A `redo` whose folder is removed exits with 3, even if there's a new one.
- Finished branches that adjoin are merged, so `status --tree` shows their counts together.
- `redo` puts the branches below its prefix back into the one that has the prefix's node, even if none was finished. It can't tell whether the search has that node, so a prefix that no child gave doesn't become a branch.
- `redo` saves even if it has nothing to take out. If it exits with 3, the file is the old one or the new one, and it's safe to give the command again.
- `tile` counts rotated and reflected tilings separately, and takes a shape that's listed twice for two different tiles. Its `nodes` is the number of partial tilings that it visited.
- A guest only has children while it has a run whose search is named. `--attempts`, `--wrap-up` and `--lost-after` are the run's.
- A guest's workers get the lowest free numbers after the run's own, and fresh attempts and waits each time that it connects. Warnings about them go to the run's log.
- After a death without a branch, a guest's workers wait as the run's own do in a named search, so with three attempts a mistyped `join` takes 3 s to fail.
- A stopped `join` whose wrap-up finishes the search exits with 0.
- Once any of its children has been ready, in any run, `join` never exits for want of attempts.
- A child that dies while its guest is leaving uses no attempt of its branch. One that's killed just before its `join` is signaled does.
- A guest's children get `wrap-up` from the run. If that's frozen or saving for the whole 10 s, their work is searched again.
- `join` tries to connect at once when it starts, and 1 s after it loses a run. Its last wait is cut short, for one more try when `--retry-for` is up. Something that answers without a run's greeting counts as no run. An echo server sends the greeting back, so it's taken for a run with another key, and `join` exits with 2.
- With `-j 0`, the child's input is closed once it has given the name, and it has 1 s to exit.
- A listening run doesn't wait for another guest once the machines that are there have used up their attempts. So with `-j 0`, a faulty guest that's alone ends the run.
- If HOST has several addresses, the run listens on the first that it can. FOLDER/port stays when the run ends, and a run that can't write it exits with 2.
- Connections only get the open files that the run's children and saves leave, but at least 8. When those are taken, or 1,024 strangers are waiting, the oldest stranger makes way for the next. If guests have them all, a new one has to try again later.
