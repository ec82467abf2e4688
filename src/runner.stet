// The event loop, which connects the coordinator to real processes, pipes, signals and files.
part hosting

import children { Children }
import sockets { SignalQueue }
import system
import tasks
import ./branch { Prefix }
import ./coordinator { Action, Coordinator, Ending, Fault, Loss }
import ./door { Door }
import ./guests { Guests }
import ./ledger { WorkerId }
import ./line_reader { LineReader }
import ./processes { Grace, describe, signal_echo, wrap_up_grace }
import ./protocol { Report, max_line_bytes, prefix_text }
import ./saver { Saver }
import ./state_folder { LockedFolder }

pub data Options { command: List<Text>, is_verbose: Bool }

// A child that's still to be buried, here or on a guest.
type Child {
  output: LineReader = LineReader.new(),
  // This is none if it couldn't start, or its guest has yet to say that it has.
  pid: Int? = none,
}

pub type Runner {
  pub readonly coordinator: Coordinator,
  options: Options,
  saver: Saver,
  children: Children<WorkerId>,
  guests: Guests,
  unburied: Map<WorkerId, Child> = Map(),
  grace: Grace? = none,
  // Each answer that was overdue by then has had its warning.
  warned_until: MonotonicTime,
}

pub fn Runner.new(
  take coordinator: Coordinator,
  options: Options,
  take folder: LockedFolder,
  take door: Door?,
) -> Runner {
  claim identical(result.coordinator, coordinator)

  Runner {
    coordinator,
    options,
    saver: Saver.new(folder, options.command),
    children: Children<WorkerId>.new(system.no_limit),
    guests: Guests.new(door),
    warned_until: Clock.monotonic(),
  }
}

pub fn Runner.run(edit self, signals: SignalQueue) -> Ending {
  claim if succeeds and result is :final { @coordinator.ledger.is_final() }

  loop {
    if @coordinator.ending() is some(ending) {
      @guests.dismiss_all(is_final: ending == :final)
      processes.dismiss_all(edit @children, @unburied.keys())
      return ending
    }

    @see_off_leavers()
    round_began = Clock.monotonic()
    for action in @coordinator.plan(round_began) { @perform(action) }
    @guests.tend()
    links = @guests.watch()
    (_, _, signal) = tasks.race(
      () => @children.wait(),
      () => links.wait_for_any(),
      () => signals.next(wait: coordinator.split_delay),
    )
    if signal is not none { @stop() }
    while @children.next() is some(event) {
      match take event {
        :output(id, bytes) => @read(id, bytes)
        :exited(id, result) => @bury(id, describe(result.status))
        :error(_, _) | :writable(_) => {}
      }
    }

    @hear_guests()
    @see_off_stragglers()

    // The pipes have been read since the round began, so a child isn't blamed for a slow save.
    @warn_of_silence(until: round_began)
    @saver.save_if_due(@coordinator, meanwhile: () => @guests.keep_in_touch())
  }
}

pub fn Runner.save(edit self) {
  claim identical(@coordinator, old @coordinator)
  claim if succeeds {
    any Saver.save(search: saved) returned _ { identical(saved, @coordinator) }
  }

  @saver.save(@coordinator, meanwhile: () => @guests.keep_in_touch())
}

fn Runner.perform(edit self, action: Action) {
  claim identical(@coordinator, old @coordinator)
  claim if action is :send(id, order) {
    if @coordinator.guest_of(id) is some(guest) {
      any Guests.tell(_, to, message) returned _ {
        to == guest and message == :order(id, order.line())
      }
    } else {
      any Children<WorkerId>.send(_, to, bytes) returned _ {
        to == id and bytes == order.line() + "\n"
      }
    }
  }

  match action {
    :start(id) => @start(id)
    :send(id, order) => {
      line = order.line()
      if @options.is_verbose { Log.line("worker {id} < {system.unquoted_line(line)}") }
      if @coordinator.guest_of(id) is some(guest) { return @guests.tell(guest, :order(id, line)) }

      // If the child has died, its exit is about to be reported.
      _ = @children.send(id, "{line}\n")
    }
  }
}

fn Runner.start(edit self, id: WorkerId) {
  @unburied[id] = Child {}
  if @coordinator.guest_of(id) is some(guest) { return @guests.tell(guest, :start(id)) }
  if processes.start(edit @children, id, @options.command) is some(pid) { @note_process(id, pid) }
}

fn Runner.note_process(edit self, id: WorkerId, pid: Int) {
  @unburied[id].pid = pid
  if @options.is_verbose { Log.line("worker {id} is process {pid}") }
}

fn Runner.read(edit self, id: WorkerId, bytes: [u8]) {
  claim before Coordinator.hear(_, speaker, _, _) { speaker == id }

  // Only a line of at most 64 MiB can be taken for a report.
  claim before Report.parse(line) { line.size <= 67_108_864 }
  claim before Coordinator.hear(_, _, report, _) {
    report is none or last Report.parse returned parsed and parsed == report
  }

  // One byte more condemns the child, and nothing in that line or after it changes the tree.
  spec bytes_held = (old @unburied).get(id)?.output.held.size else 0
  spec is_refused =
    bytes_held + bytes.cut('\n').0.size > 67_108_864 or (old @coordinator).is_condemned(id)
  claim if is_refused {
    @coordinator.is_condemned(id) and identical(@coordinator.ledger, old @coordinator.ledger)
  }

  var rest = bytes[..]
  loop {
    invariant if is_refused {
      identical(@coordinator.ledger, old @coordinator.ledger)
        and (@coordinator.is_condemned(id)
          or (@unburied.get(id)?.output.held.size else 0) + rest.cut('\n').0.size > max_line_bytes)
    }

    match @unburied[id].output.read(rest) {
      :line(line, used) => {
        @hear_line(id, line)
        rest = rest[used..]
      }
      :unfinished => return
      :too_long => return @hear_long_line(id)
    }
  }
}

fn Runner.hear_line(edit self, id: WorkerId, line: [u8]) {
  if @options.is_verbose {
    Log.line("worker {id} > {system.unquoted_line(line.utf8_lossy())}")
  }

  report = Report.parse(line)
  verdict = @coordinator.hear(id, report, Clock.monotonic())
  if report is some(:ready(name)) {
    @pass_on_verdict(id, name, verdict)
    if @coordinator.is_done_naming(id) { processes.dismiss(edit @children, id) }
  }

  if verdict is some(fault) {
    @kill_for(id, "{fault.message}: {line.utf8_lossy().first_bytes(200)}")
  }
}

fn Runner.hear_long_line(edit self, id: WorkerId) {
  if @coordinator.hear(id, none, Clock.monotonic()) is not none {
    @kill_for(id, "printed a line that's too long (over {max_line_bytes} bytes)")
  }
}

fn Runner.kill_for(edit self, id: WorkerId, offense: LogLine) {
  Log.line("tilesplit: worker {id} {offense}")
  if @coordinator.guest_of(id) is some(guest) { return @guests.tell(guest, :kill(id)) }
  @children.stop(id)
}

fn Runner.warn_of_silence(edit self, until: MonotonicTime) {
  // A warning changes nothing: no branch is moved, and no child is killed or sent anything.
  claim identical(self, Runner { ..old self, warned_until: until })
  claim never uses programs
  claim never uses network

  for (id, answer) in @coordinator.overdue(after: @warned_until, until) {
    // If our own has died, that's about to be logged.
    if @coordinator.guest_of(id) is none and @children.child(id) is none { continue }
    process: LogLine = if @unburied[id].pid is some(pid) { " (process {pid})" } else { "" }
    branch: LogLine = if @coordinator.ledger.assigned.get(id)?.prefix is some(prefix) {
      " of {logged(prefix)}"
    } else {
      ""
    }

    Log.line(
      "tilesplit: worker {id}{process} has owed {answer.description}{branch} for {coordinator.patience}: remember to flush each line"
    )
  }

  @warned_until = until
}

fn Runner.bury(edit self, id: WorkerId, how_it_ended: LogLine) {
  claim not @coordinator.ledger.assigned.has(id) and not @unburied.has(id)
  claim identical(@coordinator.ledger.finished, old @coordinator.ledger.finished)

  _ = @unburied.swap_remove(id)
  loss = @coordinator.bury(id, Clock.monotonic()) else return
  consequence = describe_loss(loss, names_machine: @guests.is_listening())
  Log.line("tilesplit: worker {id} {how_it_ended}{consequence}")
}

// Continues a sentence that says how a worker's child ended.
fn describe_loss(loss: Loss, names_machine: Bool) -> LogLine {
  scope: LogLine = if names_machine { " on its machine" } else { "" }
  branch: LogLine = match loss.branch {
    none => ""
    some(:retry(prefix)) => ", so {logged(prefix)} is waiting again"
    some(:last_attempt(prefix)) => ", and that was the last attempt at {logged(prefix)}{scope}"
  }

  worker: LogLine = if loss.branch is none { ", and" } else { ". The worker" }
  match loss.pause {
    none => branch
    some(:lasting(wait)) => "{branch}{worker} waits {wait} to start again"
    some(:until_named) => "{branch}{worker} won't be started again unless another is ready"
  }
}

// A log would put quotes around a long prefix.
fn logged(prefix: Prefix) -> LogLine { system.unquoted_line(prefix_text(prefix)) }

// The first signal lets the children wrap up, and another kills them.
fn Runner.stop(edit self) {
  now = Clock.monotonic()
  if edit @grace is some(grace) {
    grace.note_signal(now)
    if now < grace.ends { return }
    for id, _ in @unburied { @children.stop(id) }
    return
  }

  Log.line("tilesplit: stopping once the workers have wrapped up")
  @grace = Grace.new(now)
  @coordinator.stop()

  // A slow save would hold up the orders to wrap up, and make the echo look late.
  @saver.put_off(until: now + signal_echo)
  for id, _ in @unburied { @children.set_time_limit(id, wrap_up_grace) }
}
