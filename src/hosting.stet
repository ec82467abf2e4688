// What the event loop does about guests.
part of runner

import ./guests { Guest, GuestId }

fn Runner.hear_guests(edit self) {
  for arrival in take @guests.take_arrivals() { @admit(arrival) }
  for guest in @guests.present.keys() {
    _ = @guests.receive(guest) catch e {
      @see_off(guest, "is lost: {e.message}")
      continue
    }
  }
}

fn Runner.admit(edit self, take arrival: door.Arrival) {
  door.Arrival { link, address, jobs } = take arrival
  var workers = List<WorkerId>()
  for _ in 0..jobs { workers.push(@coordinator.admit()) }

  numbers = system.unquoted_line(workers.map(id => "{id}").join(", "))
  noun = if jobs == 1 { "worker" } else { "workers" }
  Log.line("tilesplit: guest {address} has joined with {noun} {numbers}")
  @guests.add(Guest { link, address, workers })
}

fn Runner.see_off(edit self, guest: GuestId, what_happened: LogLine) {
  gone = @guests.remove(guest)
  Log.line("tilesplit: guest {gone.address} {what_happened}")
  for id in gone.workers {
    prefix = @coordinator.release(id) else continue
    Log.line(
      "tilesplit: worker {id} has gone, so {system.unquoted_line(prefix_text(prefix))} is waiting again"
    )
  }
}
