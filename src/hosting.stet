// What the event loop does about guests.
part of runner

import ./guests { Guest }
import ./machine { GuestId }
import ./messages { ChildNews, FromGuest }

fn Runner.hear_guests(edit self) {
  for arrival in take @guests.take_arrivals() { @admit(arrival) }
  for guest in @guests.present.keys() {
    said = @guests.receive(guest) catch e {
      @see_off(guest, "is lost: {e}")
      continue
    }

    for message in said {
      match message {
        :child(id, news) => @hear_of_child(guest, id, news)
        :leaving => for id in @coordinator.workers_of(guest) { @coordinator.excuse(id) }
        :goodbye => {
          @see_off(guest, "has left")
          break
        }
        :hello(_) => {}
      }
    }
  }
}

fn Runner.hear_of_child(edit self, guest: GuestId, id: WorkerId, news: ChildNews) {
  // A guest only speaks for its own workers, and one that has gone has none.
  claim (old @coordinator).guest_of(id) == guest or identical(@coordinator, old @coordinator)

  if @coordinator.guest_of(id) != guest or not @unburied.has(id) { return }
  match news {
    :started(pid) => @note_process(id, pid)
    :printed(bytes) => @read(id, bytes)
    :ended(how) => {
      @bury(id, system.unquoted_line(how))
      if @coordinator.is_out_of_attempts(guest) { @guests.tell(guest, :out_of_attempts) }
    }
  }
}

// A guest doesn't read its children's lines, so it's told what came of each `ready`.
fn Runner.pass_on_verdict(edit self, id: WorkerId, name: Text, verdict: Fault?) {
  guest = @coordinator.guest_of(id) else return
  if verdict == :other_search and @coordinator.search_name is some(expected) {
    @guests.tell(guest, :other_search(name, expected))
  } else if @coordinator.is_idle(id) {
    @guests.tell(guest, :ready)
  }
}

fn Runner.admit(edit self, take arrival: door.Arrival) {
  door.Arrival { link, address, jobs } = take arrival
  guest = @guests.new_id()
  var workers = List<WorkerId>()
  for _ in 0..jobs { workers.push(@coordinator.admit(guest)) }

  numbers = system.unquoted_line(workers.map(id => "{id}").join(", "))
  noun = if jobs == 1 { "worker" } else { "workers" }
  Log.line("tilesplit: guest {address} has joined with {noun} {numbers}")
  @guests.add(guest, Guest { link, address })
}

fn Runner.see_off_leavers(edit self) {
  leavers = @coordinator.guests_free_to_go()
  for guest in @guests.present.keys() {
    if leavers.has(guest) { @see_off(guest, "has left") }
  }
}

// A guest may be frozen, so a run that's stopping doesn't wait to hear that its children have died.
fn Runner.see_off_stragglers(edit self) {
  if @grace is some(grace) and grace.ends <= Clock.monotonic() {
    for guest in @guests.present.keys() { @see_off(guest, "is sent away, as the run is stopping") }
  }
}

fn Runner.see_off(edit self, guest: GuestId, what_happened: LogLine) {
  claim not @guests.present.has(guest) and every id: WorkerId { @coordinator.guest_of(id) != guest }
  claim identical(@coordinator.ledger.finished, old @coordinator.ledger.finished)
  claim every id: WorkerId {
    if (old @coordinator).guest_of(id) == guest { not @coordinator.ledger.assigned.has(id) }
  }

  gone = @guests.remove(guest)
  Log.line("tilesplit: guest {gone.address} {what_happened}")
  workers = @coordinator.workers_of(guest)
  for at, id in workers {
    invariant every other: WorkerId {
      if workers[..at].has(other) {
        @coordinator.guest_of(other) is none and not @coordinator.ledger.assigned.has(other)
      } else {
        @coordinator.guest_of(other) == (old @coordinator).guest_of(other)
      }
    }

    _ = @unburied.swap_remove(id)
    prefix = @coordinator.release(id) else continue
    Log.line("tilesplit: worker {id} has gone, so {logged(prefix)} is waiting again")
  }
}
