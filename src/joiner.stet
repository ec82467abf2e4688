// A guest. It finds a run, and carries bytes between that and the children that it asks for.
import children { Children }
import net
import settings
import sockets { SignalQueue }
import system
import tasks
import ./channel { Key }
import ./ledger { WorkerId }
import ./link { Break, Link, Watch }
import ./messages { FromGuest, FromRun }
import ./processes { Grace, Jobs, describe }

const first_wait = 1s
const longest_wait = 1m

// The last try to connect is made when the time is up, and gets this long.
const shortest_try = 1s

// How often the link's timers are looked at.
const tick = 50ms

pub data Options {
  run: settings.Peer,
  key: Key,
  jobs: Jobs,
  retry_for: Duration,
  command: List<Text>,
}

pub table Outcome | exit_code: u8 | message: LogLine {
  final           | 0             | "the search is final"
  stopped         | 1             | "stopped before the search was final"
  no_run          | 1             | "gave up connecting"
  no_workers      | 1             | "no worker is left"
  other_search    | 2             | "a child named a different search"
  wrong_key       | 2             | "wrong key: the run has a different one"
}

pub fn serve(options: Options, signals: SignalQueue) -> Outcome {
  var joiner = Joiner { command: options.command }, wait = 0s
  loop {
    (quest, signal) = tasks.race(() => find_run(options, wait), () => signals.next())
    if signal is not none { return :stopped }
    (link, welcome) = match take quest {
      :found(link, welcome) => (link, welcome)
      :ended(outcome) => return outcome
    }

    if joiner.visit(link, welcome, signals) is some(outcome) {
      processes.dismiss_all(edit joiner.children, joiner.running.keys())
      return outcome
    }

    joiner.kill_children()
    wait = first_wait
  }
}

// The run's first messages come with the link.
type Quest = found(Link, List<FromRun>) | ended(Outcome)

fn find_run(options: Options, initial_wait: Duration) -> Quest {
  give_up_at = Clock.monotonic() + options.retry_for
  var wait = initial_wait
  loop {
    _ = tasks.sleep(min(wait, give_up_at - Clock.monotonic()))
    time_limit = max(give_up_at - Clock.monotonic(), shortest_try)
    return tasks.limit_waits(time_limit, () => knock(options)) catch e {
      if tasks.is_canceled() { return :ended(:stopped) }
      if e is Break(:wrong_key) { return :ended(:wrong_key) }
      Log.line("tilesplit: can't join the run: {e}")
      if Clock.monotonic() >= give_up_at { return :ended(:no_run) }
      wait = min(max(wait * 2, first_wait), longest_wait)
      continue
    }
  }
}

fn knock(options: Options) -> Quest {
  var link = Link.new(net.connect(options.run.host, options.run.port), options.key, :guest)
  while not link.can_send() { _ = exchange(edit link) }
  link.send(FromGuest.hello(options.jobs))
  loop {
    said = exchange(edit link)
    if not said.is_empty() { return :found(link, said) }
  }
}

fn exchange(edit link: Link) -> List<FromRun> {
  link.flush()
  tasks.limit_waits(tick, () => Watch.of(link).wait_for_any())
  if tasks.is_canceled() { fail Break.silent }
  link.receive<FromRun>()
}

type Joiner {
  command: List<Text>,
  children: Children<WorkerId> = Children<WorkerId>.new(system.no_limit),
  // The workers that have a child, by the run's numbers.
  running: Set<WorkerId> = Set(),
  is_paused: Bool = false,
  was_ever_ready: Bool = false,
  grace: Grace? = none,
}

// Works for one run. Returns none if that's lost, and should be looked for again.
fn Joiner.visit(
  edit self,
  take link: Link,
  take welcome: List<FromRun>,
  signals: SignalQueue,
) -> Outcome? {
  var said = welcome
  loop {
    for message in said {
      outcome = @obey(message, edit link) else continue
      if outcome != :final { @walk_out(edit link) }
      return outcome
    }

    if @grace is some(grace) and grace.ends <= Clock.monotonic() {
      @walk_out(edit link)
      return :stopped
    }

    link.flush()
    @pause_children(link.is_backed_up())
    watch = Watch.of(link)
    (_, _, signal) =
      tasks.race(() => @children.wait(), () => watch.wait_for_any(), () => signals.next(wait: tick))

    // A batch system signals the children too, so the run has to hear of this before their deaths.
    if (signal else signals.next(wait: 0s)) is not none { @stop(edit link) }
    @relay_children(edit link)
    said = link.receive<FromRun>() catch e {
      if @grace is not none { return :stopped }
      Log.line("tilesplit: the run is lost: {e}")
      return none
    }
  }
}

fn Joiner.stop(edit self, edit link: Link) {
  if edit @grace is some(grace) { return grace.note_signal(Clock.monotonic()) }
  Log.line("tilesplit: leaving once the workers have wrapped up")
  @grace = Grace.new(Clock.monotonic())
  link.send(FromGuest.leaving)
}

fn Joiner.obey(edit self, message: FromRun, edit link: Link) -> Outcome? {
  match message {
    :welcome(lost_after) => {
      link.lost_after = lost_after
      Log.line("tilesplit: joined the run")
    }
    :start(id) => {
      if processes.start(edit @children, id, @command) is some(pid) {
        link.send(FromGuest.child(id, :started(pid)))
      }

      @running.add(id)
      link.flush()  // Starting many children takes long enough for the run to miss us.
    }
    // If the child has died, its exit is on its way to the run.
    :order(id, line) => _ = @children.send(id, "{line}\n")
    :kill(id) => @children.stop(id)
    :ready => @was_ever_ready = true
    :out_of_attempts => if not @was_ever_ready { return :no_workers }
    :other_search(named, expected) => {
      Log.line("tilesplit: the run's search is {expected}, and not {named}")
      return :other_search
    }
    :final => return :final
  }

  none
}

// While the run isn't reading, children wait as its own do, or their output could fill the memory.
fn Joiner.pause_children(edit self, should_pause: Bool) {
  if should_pause or @is_paused {
    for id in @running { @children.pause(id, :output, should_pause) }
  }

  @is_paused = should_pause
}

fn Joiner.relay_children(edit self, edit link: Link) {
  while @children.next() is some(event) {
    match take event {
      :output(id, bytes) => link.send(FromGuest.child(id, :printed(bytes)))
      :exited(id, result) => {
        _ = @running.swap_remove(id)
        Log.line("tilesplit: worker {id} {describe(result.status)}")
        link.send(FromGuest.child(id, :ended(describe(result.status).unquoted())))
      }
      :error(_, _) | :writable(_) => {}
    }
  }
}

fn Joiner.walk_out(edit self, edit link: Link) {
  @kill_children()
  link.send(FromGuest.goodbye)
  link.wait_for_close()
}

fn Joiner.kill_children(edit self) {
  @children.stop_all()
  @running = Set()
}
