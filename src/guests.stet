// The guests that are connected to a run, and which workers are whose.
import addr { Endpoint }
import ./door { Arrival, Door }
import ./ledger { WorkerId }
import ./link { Link, Watch }
import ./messages { FromGuest }

// Each connection gets a new one, so a guest that returns is a new guest.
pub type GuestId = distinct Int

pub data Guest { link: Link, address: Endpoint, workers: List<WorkerId> }

pub type Guests {
  // A run that isn't listening has none.
  door: Door?,
  // These have shown the key, and have no workers yet.
  arrivals: List<Arrival> = [],
  pub readonly present: Map<GuestId, Guest> = Map(),
  ever_admitted: Int = 0,
}

pub fn Guests.new(take door: Door?) -> Guests { Guests { door } }

// Answers the door, and writes what's due to each guest.
pub fn Guests.tend(edit self) {
  if edit @door is some(open) { @arrivals.append(open.sweep(@arrivals.size + @present.size)) }
  for edit arrival in @arrivals { arrival.link.flush() }
  for _, edit guest in @present { guest.link.flush() }
}

pub fn Guests.watch(self) -> Watch {
  var watch = Watch.new()
  for _, guest in @present { watch.add(guest.link) }
  watch
}

pub fn Guests.take_arrivals(edit self) -> List<Arrival> { replace(edit @arrivals, []) }

pub fn Guests.add(edit self, take guest: Guest) {
  @ever_admitted += 1
  @present[GuestId(@ever_admitted)] = guest
}

// Its connection closes when the result is dropped.
pub fn Guests.remove(edit self, id: GuestId) -> Guest {
  @present.swap_remove(id) else panic("a guest is only removed once")
}

pub fn Guests.receive(edit self, id: GuestId) -> List<FromGuest> {
  @present[id].link.receive<FromGuest>()
}
