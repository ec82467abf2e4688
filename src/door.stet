// Accepts connections, and lets in those that show the key. Until then they're strangers, who get a
// bounded share of the run's time, memory and open files, however many of them there are.
import addr { Endpoint }
import error
import net { Dns }
import sockets { Sockets }
import tasks
import ./channel { Key }
import ./link { Link }
import ./messages { FromGuest, FromRun }
import ./processes { Jobs }

pub const sweep_interval = 20ms
const max_accepts_per_sweep = 64
const max_strangers = 1024

pub data Terms { key: Key, lost_after: Duration, max_connections: Int }

pub data Arrival { link: Link, address: Endpoint, jobs: Jobs }

data Stranger { link: Link, address: Endpoint }

pub type Door {
  listener: net.Conn,
  pub readonly address: Endpoint,
  terms: Terms,
  // The oldest comes first.
  strangers: List<Stranger> = [],
  sweep_at: MonotonicTime,
}

pub fn Door.open(wanted: net.Address, terms: Terms) -> Door {
  listener = listen(wanted)
  address =
    Sockets.local_address(listener)?.endpoint() else fail error.other("{wanted} has no port")
  Door { listener, address, terms, sweep_at: Clock.monotonic() }
}

fn listen(wanted: net.Address) -> net.Conn {
  var reason = match Net.listen(wanted.host, wanted.port) {
    :ok(listener) => return listener
    :failed(cause) => cause
  }

  if reason is :not_an_address {
    :ok(addresses) = Dns.lookup(wanted.host)
      else fail error.other("can't listen on {wanted}: that name has no known address")

    for address in addresses {
      match Net.listen(net.any_host("{address}"), wanted.port) {
        :ok(listener) => return listener
        :failed(cause) => reason = cause
      }
    }
  }

  fail reason.error(wanted.host, wanted.port)
}

// Returns the guests that have just shown the key. `guest_count` is how many are in already.
pub fn Door.sweep(edit self, guest_count: Size) -> List<Arrival> {
  if Clock.monotonic() < @sweep_at { return [] }
  arrivals = @hear_strangers()
  @accept_strangers(room: min(@terms.max_connections - guest_count - arrivals.size, max_strangers))
  @sweep_at = Clock.monotonic() + sweep_interval
  arrivals
}

// Strangers aren't logged, or they could fill the disk.
fn Door.hear_strangers(edit self) -> List<Arrival> {
  var arrivals = List<Arrival>()
  for Stranger { link: unproven, address } in take replace(edit @strangers, []) {
    var link = unproven
    said = link.receive<FromGuest>() catch e {
      if e is :wrong_key { link.refuse() }
      continue
    }

    if said is [:hello(jobs)] {
      link.lost_after = @terms.lost_after
      link.send(FromRun.welcome(@terms.lost_after))
      arrivals.push(Arrival { link, address, jobs })
    } else if said.is_empty() {
      @strangers.push(Stranger { link, address })
    }
  }

  arrivals
}

// The oldest makes way for the newest, so that silent strangers can't keep a guest out.
fn Door.accept_strangers(edit self, room: Int) {
  for _ in 0..room.clamp(1, max_accepts_per_sweep) {
    // This only takes a connection that's already waiting.
    (_, :ok(connection)) = tasks.race(tasks.yield_now, () => Net.accept(@listener)) else return
    address = Sockets.peer_address(connection)?.endpoint() else continue
    var link = Link.new(connection, @terms.key, :run)
    link.flush()
    @strangers.push(Stranger { link, address })
    if @strangers.size > room { _ = @strangers.remove(0) }
  }
}
