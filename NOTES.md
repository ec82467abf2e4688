# Notes

## Open questions about the spec
- **Which search program?** The spec names none, and gives no way to talk to one. Any program that speaks the line protocol in README.md will do, and one for polyominoes comes built in. A program that the mathematician already has needs to be taught that protocol.
- **What is a choice?** It's taken to be a 64-bit integer, whose meaning is up to the search program.
- **Why "counts", in the plural?** A search may report several named counts, such as one for each size of patch. Each is added up separately, and may be of any size.
- **What about a branch that kills every child?** It's set aside after a few attempts. The rest is still searched, and the run ends without a final total.

## Rules that must always hold
1. No part of my search is lost or searched for the total twice: every path is in exactly one finished, assigned or waiting branch.
2. Nothing that a child counted goes in my total unless it finished its branch.
3. What a child handed over before it died isn't searched again with the rest of its branch.
4. A total is called final only when every branch is finished.
5. My counts are exact, however large they get.
6. However a run is stopped, resuming it gives the total that an unbroken run would, and never mixes in another search.

## Other rules
