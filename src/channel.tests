const the_key = "a key of enough bytes"

fn end(side: Side, nonce: u8, key: Str = the_key) -> Channel {
  Channel.new(Key.of(key) else panic("it's long enough"), side, List.filled(nonce_bytes, nonce))
}

// Returns all that `sender` puts on the wire.
fn recording(take sender: Channel, reader: Channel, messages: [List<u8>]) -> List<u8> {
  expect sender.open(reader.greeting()).is_empty()
  var wire = sender.greeting()
  for message in messages { sender.seal(message, edit wire) }
  wire
}

// Returns the messages that are taken before any breach.
fn taken(take reader: Channel, wire: [u8], chunk_size: Size = 1) -> List<List<u8>> {
  var messages = List<List<u8>>()
  for chunk in wire.chunks(chunk_size) {
    messages.append(reader.open(chunk) catch _ { break })
  }

  messages
}

const sample: List<List<u8>> = [[1, 2], [3, 4], []]

test "messages of any size arrive whole, however the bytes are cut" {
  large = List.filled_by(each(0, 16_383, 16_384, 16_385, 32_768), at => u8.wrap(at % 251))
  messages = sample + [large] + sample
  wire = recording(end(:guest, 1), end(:run, 2), messages)
  expect taken(end(:run, 2), wire, each(1, 45, 100_000)) == messages
  expect not wire.contains(the_key) and not wire.contains(sha256.sha256(the_key))
}

test "a recording is no use with another key, on another connection or in the other direction" {
  wire = recording(end(:guest, 1), end(:run, 2), sample)
  var reader = each(end(:run, 2, "{the_key}\0"), end(:run, 3), end(:guest, 2))
  expect reader.open(wire) fails :forged
}

test "a side isn't fooled by its own echo" {
  var mirrored = end(each(Side.all), 1)
  expect mirrored.open(recording(mirrored, mirrored, sample)) fails :forged
}

test "whichever byte is changed, only the messages before it are taken" {
  var wire = recording(end(:run, 1), end(:guest, 2), sample)
  at = each(0..wire.size)
  wire[at] ^= each(1, 128)
  expect taken(end(:guest, 2), wire) == sample[..max(at - 44, 0) / 36]
}

test "a record can't be repeated or left out" {
  wire = recording(end(:run, 1), end(:guest, 2), sample)
  expect taken(end(:guest, 2), concat([wire[..80], wire[each(44, 116)..]])) == sample[..1]
}

test "a refusal is told apart from another protocol" {
  var refused = end(:guest, 1), misdirected = end(:guest, 1)
  expect refused.open(concat([end(:run, 2).greeting(), refusal])) fails :forged
  expect misdirected.open("SSH") fails :foreign
}

test "nothing is taken from made-up bytes" (noise: List<u8>) {
  expect taken(end(:run, 2), concat([end(:guest, 1).greeting(), noise])).is_empty()
}
