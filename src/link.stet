// One end of a connection between a run and a guest. Sending and receiving never wait, so a peer
// that's slow or frozen holds nothing up.
import bytes { Bytes }
import net
import tasks
import ./channel { Channel, Key, Side }

const time_to_show_key = 5s
const time_to_close = 1s

// This is more than a record, so one read finds a whole record if there is one.
const max_read_bytes = 65_536

// Why a link was lost.
pub table Break | message: LogLine {
  closed        | "the connection ended"
  silent        | "nothing was heard for too long"
  foreign       | "it doesn't speak this program's protocol"
  wrong_key     | "the keys don't match"
  tampered      | "a message was changed on its way"
}

pub Break is Shown {
  fn text(self) -> LogLine { @message }
}

pub type Link {
  connection: net.Conn,
  channel: Channel,
  output: List<u8>,
  bytes_sent: Size = 0,
  pub lost_after: Duration = time_to_show_key,
  heard_at: MonotonicTime,
  spoke_at: MonotonicTime? = none,
  is_lost: Bool = false,
}
  // A link that's lost stays lost.
  claim every method { @is_lost or not old @is_lost }

pub fn Link.new(take connection: net.Conn, key: Key, side: Side) -> Link {
  ours = Channel.new(key, side, Random.bytes(channel.nonce_bytes))
  Link { connection, output: ours.greeting(), channel: ours, heard_at: Clock.monotonic() }
}

pub fn Link.can_send(self) -> Bool { @channel.is_greeted() }

pub fn Link.is_backed_up(self) -> Bool { not @output.is_empty() }

// Queues a message for `flush`.
pub fn Link.send<T: Bytes<bytes.Anywhere>>(edit self, message: T) { @queue(bytes.encode(message)) }

fn Link.queue(edit self, message: [u8]) {
  @channel.seal(message, edit @output)
  @spoke_at = Clock.monotonic()
}

// Writes as much as the connection will take. Call it often, since it also sends the empty messages
// that show that this side is alive.
pub fn Link.flush(edit self) {
  if not @is_backed_up() {
    spoke_at = @spoke_at else return
    if Clock.monotonic() - spoke_at < min(@lost_after / 10, 1s) { return }
    @queue([])
  }

  // If the peer has closed, `receive` says so once it has read the peer's last words.
  if Net.write_some(@connection, @output[@bytes_sent..]) is :sent(count) {
    @bytes_sent += count
    if @bytes_sent < @output.size { return }
  }

  @output = []
  @bytes_sent = 0
}

// Returns the messages that have arrived, or fails with a Break.
pub fn Link.receive<T: Bytes<bytes.Anywhere> + Owned>(edit self) -> List<T> {
  claim @is_lost == fails

  var messages = List<T>()
  for message in @take_in() {
    if message.is_empty() { continue }
    messages.push(bytes.try_decode<T>(message) else {
      @is_lost = true
      fail Break.foreign
    })
  }

  messages
}

fn Link.take_in(edit self) -> List<List<u8>> {
  // Nothing more is taken from a connection once it's lost.
  claim @is_lost == fails
  claim if old @is_lost { fails and Net.read_some never called }

  if @is_lost { fail Break.closed }
  @read() catch e {
    @is_lost = true
    fail e
  }
}

fn Link.read(edit self) -> List<List<u8>> {
  // Silence is judged after the read and by the time before it, so that the peer isn't blamed when
  // it's this side that was frozen or busy.
  is_overdue = Clock.monotonic() - @heard_at >= @lost_after
  var input = List<u8>()
  input.reserve(max_read_bytes)
  :ok(_) = Net.read_some(@connection, edit input, max_read_bytes) else fail Break.closed

  records_before = @channel.records_taken()
  messages = @channel.open(input) catch e {
    if e is :foreign { fail Break.foreign }
    fail if @channel.records_taken() == 0 { Break.wrong_key } else { Break.tampered }
  }

  // Anyone can send bytes, so only a whole record counts as hearing from the peer.
  if @channel.records_taken() > records_before {
    @heard_at = Clock.monotonic()
  } else if is_overdue {
    fail Break.silent
  }

  messages
}

// Writes what's queued, and gives the peer a moment to close. Closing first could reset the
// connection, and lose those last words.
pub fn Link.wait_for_close(edit self) {
  tasks.limit_waits(time_to_close, () => {
    while not tasks.is_canceled() {
      @flush()
      Watch.of(self).wait_for_any()
      _ = @take_in() catch _ { return }
    }
  })
}

// Tells the peer that its key is wrong.
pub fn Link.refuse(edit self) {
  @output.extend(channel.refusal)
  @flush()
}

// The links that an event loop is waiting for.
pub type Watch { to_read: List<net.ConnId> = [], to_write: List<net.ConnId> = [] }

pub fn Watch.new() -> Watch { Watch {} }

pub fn Watch.of(link: Link) -> Watch {
  var watch = Watch {}
  watch.add(link)
  watch
}

pub fn Watch.add(edit self, link: Link) {
  @to_read.push(link.connection.id())
  if link.is_backed_up() { @to_write.push(link.connection.id()) }
}

// Waits until one of them is worth a `receive` or a `flush`, or the task is canceled.
pub fn Watch.wait_for_any(self) { _ = Net.wait_for_any(@to_read, @to_write) }
