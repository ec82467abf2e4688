// Turns messages into bytes that only a holder of the key could have made, and back. It uses no
// ports.
//
// Each side begins with a greeting, which holds a random nonce. All the rest is records, each of
// which is a size, a body and an HMAC-SHA-256 tag. A tag depends on the key, both nonces, the
// direction and the record's number, so it's only good at one place in one connection. A side shows
// that it has the key by its first record.
import sha256

const magic = "tilesplit 1\n"
pub const nonce_bytes = 32
const tag_bytes = 32

// This is all that has to be held before it can be checked. A shorter body ends a message.
const max_body_bytes = 16_384

pub const min_key_bytes = 16

pub type Key { digest: [u8; 32] }

pub fn Key.of(contents: [u8]) -> Key? {
  claim (result is none) == (contents.size < 16)

  if contents.size < min_key_bytes { return none }
  Key { digest: sha256.sha256(contents) }
}

pub type Side = run | guest

// `foreign` means that the peer doesn't speak this protocol.
pub type Breach = foreign | forged

// A record that's wrong under any key. It tells a guest that its key doesn't match, and gives a
// stranger no tag to try guesses on.
pub const refusal: [u8; 34] = [0; 34]

// The records that go in one direction.
data Stream { key: [u8; 32], records: Int = 0 }

fn Stream.new(key: Key, is_from_run: Bool, senders_nonce: [u8], readers_nonce: [u8]) -> Stream {
  sender = if is_from_run { "run" } else { "guest" }
  Stream { key: sha256.hmac_bytes(key.digest, concat([sender, senders_nonce, readers_nonce])) }
}

fn Stream.tagged_text(self, body: [u8]) -> List<u8> { concat(["{@records} ", body]) }

fn Stream.seal(edit self, body: [u8], edit output: List<u8>) {
  output.put_be16(u16(body.size))
  output.extend(body)
  output.extend(sha256.hmac_bytes(@key, @tagged_text(body)))
  @records += 1
}

// Returns the body of the record that `input` begins with, or none if it hasn't all arrived.
fn Stream.open(edit self, input: [u8]) -> List<u8>? {
  // A record is only taken with the tag for its body and its number, and each number is used once.
  claim @key == old @key
  claim if succeeds and result is some(taken) {
    input.slice(2 + taken.size, 2 + taken.size + 32) is some(given)
      and sha256.verify(@key, concat(["{old @records} ", taken]), given)
      and @records == old @records + 1
  } else {
    @records == old @records
  }

  size = Int(try input.be16(0))
  if size > max_body_bytes { fail Breach.forged }
  tag = try input.slice(2 + size, 2 + size + tag_bytes)
  body = input[2..2 + size]
  if not sha256.verify(@key, @tagged_text(body), tag) { fail Breach.forged }
  @records += 1
  body
}

data Streams { outgoing: Stream, incoming: Stream }

pub type Channel {
  key: Key,
  side: Side,
  nonce: List<u8>,
  // These begin when the peer's greeting has arrived.
  streams: Streams? = none,
  unchecked: List<u8> = [],
  unfinished_message: List<u8> = [],
}

pub fn Channel.new(key: Key, side: Side, take nonce: List<u8>) -> Channel {
  require nonce.size == nonce_bytes

  Channel { key, side, nonce }
}

pub fn Channel.greeting(self) -> List<u8> { concat([magic, @nonce]) }

pub fn Channel.is_greeted(self) -> Bool { @streams is not none }

pub fn Channel.records_taken(self) -> Int { @streams?.incoming.records else 0 }

pub fn Channel.seal(edit self, message: [u8], edit output: List<u8>) {
  edit streams = @streams else panic("nothing is sent before the peer's greeting")
  for at in 0..=message.size by max_body_bytes {
    streams.outgoing.seal(message[at..].first_items(max_body_bytes), edit output)
  }
}

// Takes in the next bytes from the peer, and returns the messages that they complete.
pub fn Channel.open(edit self, bytes: [u8]) -> List<List<u8>> {
  @unchecked.extend(bytes)
  if @streams is none { @take_greeting() }

  var messages = List<List<u8>>(), at = 0
  edit streams = @streams else return messages
  while streams.incoming.open(@unchecked[at..]) is some(body) {
    at += 2 + body.size + tag_bytes
    @unfinished_message.extend(body)
    if body.size < max_body_bytes { messages.push(replace(edit @unfinished_message, [])) }
  }

  @unchecked.remove_range(0, at)
  messages
}

fn Channel.take_greeting(edit self) {
  if not magic.bytes.starts_with(@unchecked.first_items(magic.size)) { fail Breach.foreign }
  peers_nonce = @unchecked.slice(magic.size, magic.size + nonce_bytes) else return
  @streams = Streams {
    outgoing: Stream.new(@key, is_from_run: @side == :run, @nonce, peers_nonce),
    incoming: Stream.new(@key, is_from_run: @side != :run, peers_nonce, @nonce),
  }

  @unchecked.remove_range(0, magic.size + nonce_bytes)
}
