// The guests that are connected to a run. The coordinator knows which workers are whose.
import addr { Endpoint }
import tasks
import ./door { Arrival, Door }
import ./link { Link, Watch }
import ./machine { GuestId }
import ./messages { FromGuest, FromRun }

pub data Guest { link: Link, address: Endpoint }

pub type Guests {
  // A run that isn't listening has none.
  door: Door?,
  // These have shown the key, and have no workers yet.
  arrivals: List<Arrival> = [],
  pub readonly present: Map<GuestId, Guest> = Map(),
  ever_admitted: Int = 0,
}

pub fn Guests.new(take door: Door?) -> Guests { Guests { door } }

pub fn Guests.is_listening(self) -> Bool { @door is not none }

// Answers the door, and writes what's due to each guest.
pub fn Guests.tend(edit self) {
  if edit @door is some(open) { @arrivals.append(open.sweep(@arrivals.size + @present.size)) }
  for edit arrival in @arrivals { arrival.link.flush() }
  for _, edit guest in @present { guest.link.flush() }
}

// Runs until it's canceled, so that guests don't take a run that's waiting for its disk for lost.
pub fn Guests.keep_in_touch(edit self) {
  loop {
    @tend()
    if tasks.sleep(door.sweep_interval) is not :woke { return }
  }
}

pub fn Guests.watch(self) -> Watch {
  var watch = Watch.new()
  for _, guest in @present { watch.add(guest.link) }
  watch
}

pub fn Guests.take_arrivals(edit self) -> List<Arrival> { replace(edit @arrivals, []) }

// No id is used twice, or a new guest would inherit the deaths of one that has gone.
pub fn Guests.new_id(edit self) -> GuestId {
  @ever_admitted += 1
  GuestId(@ever_admitted)
}

pub fn Guests.add(edit self, id: GuestId, take guest: Guest) { @present[id] = guest }

// Its connection closes when the result is dropped.
pub fn Guests.remove(edit self, id: GuestId) -> Guest {
  claim not @present.has(id)

  @present.swap_remove(id) else panic("a guest is only removed once")
}

pub fn Guests.receive(edit self, id: GuestId) -> List<FromGuest> {
  @present[id].link.receive<FromGuest>()
}

// Queues a message for a guest.
pub fn Guests.tell(edit self, id: GuestId, message: FromRun) { @present[id].link.send(message) }

// Closes the door and every connection. Unless the search is final, the guests will try again.
pub fn Guests.dismiss_all(edit self, is_final: Bool) {
  @door = none
  var links = List<Link>()
  for arrival in take @take_arrivals() { links.push(take arrival.link) }
  for id in @present.keys() { links.push(take @remove(id).link) }
  if not is_final { return }
  tasks.each(edit links, (_, link) => {
    link.send(FromRun.final)
    link.wait_for_close()
  })
}
