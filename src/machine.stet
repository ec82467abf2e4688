// Where a worker is. A branch has its own attempts on each machine.

// Each connection gets a new one, so a guest that returns is a new guest.
pub type GuestId = distinct Int

pub type Machine = home | guest(GuestId)

// How many children have died with a branch on each machine, in this run.
pub type Deaths = Map<Machine, Int>
