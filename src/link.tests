import server/scenarios

with scenarios

fn key(text: Str) -> Key { Key.of(text.repeat(16)) else panic("it's long enough") }

fn with_links(guests_key: Str, scene: fn(edit Link, edit Link)) {
  scenarios.run(() => 0, autostart: false, () => {
    :ok(listener) = Net.listen("127.0.0.1", 7000) else panic("the port is free")
    :ok(outgoing) = Net.connect("127.0.0.1", 7000) else panic("it's listening")
    :ok(incoming) = Net.accept(listener) else panic("a guest has connected")
    var run = Link.new(incoming, key("a"), :run)
    var guest = Link.new(outgoing, key(guests_key), :guest)
    run.flush()
    guest.flush()
    _ = tasks.sleep(100ms)
    expect run.receive<Text>().is_empty() and guest.receive<Text>().is_empty()
    scene(edit run, edit guest)
  })
}

fn relay(edit from: Link, edit to: Link, time: Duration) -> List<Text> {
  var messages = List<Text>()
  until = Clock.monotonic() + time
  while Clock.monotonic() < until {
    from.flush()
    _ = tasks.sleep(20ms)
    messages.append(to.receive<Text>())
  }

  messages
}

test "a message that's larger than the socket holds waits for its reader, and blocks nothing" {
  with_links("a", (run, guest) => {
    long = "x".repeat(1_000_000)
    guest.send(long)
    guest.flush()
    expect guest.is_backed_up()
    guest.send(Text("end"))
    expect relay(edit guest, edit run, 3s) == [long, "end"] and not guest.is_backed_up()
  })
}

test "a quiet peer isn't lost, nor blamed for our own pause, but a frozen one is lost for good" {
  with_links("a", (run, guest) => {
    guest.send(Text("hello"))
    expect relay(edit guest, edit run, 20s) == ["hello"]

    _ = tasks.sleep(1s)
    guest.flush()
    _ = tasks.sleep(1m)
    expect run.receive<Text>().is_empty()

    _ = tasks.sleep(4900ms)
    expect run.receive<Text>().is_empty()
    _ = tasks.sleep(100ms)
    expect run.receive<Text>() fails :silent
    guest.send(Text("late"))
    expect relay(edit guest, edit run, 1s) fails :closed
  })
}

test "both sides learn that their keys differ" {
  with_links("b", (run, guest) => {
    guest.send(Text("hello"))
    expect relay(edit guest, edit run, 1s) fails :wrong_key
    run.refuse()
    expect relay(edit run, edit guest, 1s) fails :wrong_key
  })
}
