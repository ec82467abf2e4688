// Stopping a run with signals.
import tasks
import server/scenarios { set_disk_fault, start_command }
import ../main { next_child, with_tool }

with scenarios

// The child changes the tree at 510 ms, so there's something to save at 1 s.
fn expect_wrap_up_on_slow_disk(sync_time: Duration, signal_at: Duration, echo_after: Duration) {
  with_tool(() => {
    next_child([
      "ready s\n",
      "~ 510ms",
      "give /1\n",
      "< wrap-up",
      "~ 1s",
      "give /2\ndone / a=2\n",
      "...",
    ])
    process = start_command("run -s d -j 1 prog")
    _ = tasks.sleep(500ms)
    set_disk_fault(:slow(sync_time))
    _ = tasks.sleep(signal_at - 500ms)
    process.signal(:hup)
    _ = tasks.sleep(echo_after)
    process.signal(:hup)
    expect process.wait_for_exit(5m) == 1 and process.stdout() == "partial\na>=2\n"
  })
}

test "a child that won't wrap up is killed after ten seconds, or at a second signal" {
  with_tool(() => {
    next_child(["ready s\n", "..."])
    process = start_command("run -s d -j 1 prog")
    _ = tasks.sleep(1s)
    process.signal(:term)
    _ = tasks.sleep(1ms)
    process.signal(:term)
    expect process.wait_for_exit(8s) is none
    if each(true, false) { process.signal(:int) } else { _ = tasks.sleep(2s) }
    expect process.wait_for_exit(1s) == 1 and process.stdout() == "partial\n"
  })
}

test "a second signal counts from 200 ms after the first" {
  with_tool(() => {
    next_child(["ready s\n", "..."])
    process = start_command("run -s d -j 1 prog")
    _ = tasks.sleep(1s)
    process.signal(:hup)
    gap = each(190ms, 210ms)
    _ = tasks.sleep(gap)
    process.signal(:hup)
    expect (process.wait_for_exit(1s) is not none) == (gap > 200ms)
    expect process.wait_for_exit(10s) == 1
  })
}

test "a closing terminal's two signals are one request, even when a save is due" {
  expect_wrap_up_on_slow_disk(sync_time: 300ms, signal_at: 1015ms, echo_after: 5ms)
}

test "one request to stop keeps the work in hand, whenever it comes and however slow the disk" {
  expect_wrap_up_on_slow_disk(
    sync_time: each(1ms, 300ms, 15s),
    signal_at: 600ms + 15ms * each(0..40),
    echo_after: each(5ms, 180ms),
  )
}
