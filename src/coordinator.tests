import random
import ./counts { Counts }
import ./puzzle { Puzzle }
import ./resume { Snapshot }
import ./tiler { Tiler }

// A coordinator and a clock, driven by the protocol's own lines.
type Bench { coordinator: Coordinator, now: MonotonicTime }

fn Bench.new(jobs: Size, search_name: Text? = none, is_listening: Bool = false) -> Bench {
  policy = Policy { jobs, branch_attempts: 2, worker_attempts: 2, wrap_up_after: 1m, is_listening }
  Bench { coordinator: Coordinator.new(policy, Ledger.new(), search_name), now: Clock.monotonic() }
}

fn Bench.after(edit self, time: Duration) -> List<Text> {
  @now += time
  @coordinator.plan(@now).map(action => match action {
    :start(id) => "start {id}"
    :send(id, order) => "{id}: {order.line()}"
  })
}

fn Bench.says(edit self, id: WorkerId, line: Str) -> Fault? {
  @coordinator.hear(id, Report.parse(line), @now)
}

fn Bench.dies(edit self, id: WorkerId) -> Loss? { @coordinator.bury(id, @now) }

const no_consequence = Loss { branch: none, pause: none }
const retirement = Loss { branch: none, pause: :until_named }

fn wait_of(wait: Duration) -> Loss { Loss { branch: none, pause: :lasting(wait) } }

fn retry(prefix: Prefix, pause: Pause? = none) -> Loss { Loss { branch: :retry(prefix), pause } }

fn last_attempt(prefix: Prefix, pause: Pause? = none) -> Loss {
  Loss { branch: :last_attempt(prefix), pause }
}

// Worker 0 has the whole search, and worker 1 is idle.
fn two_workers() -> Bench {
  var bench = Bench.new(2)
  expect bench.after(0s) == ["start 0", "start 1"]
  expect bench.says(0, "ready s") is none and bench.says(1, "ready s") is none
  expect bench.after(0s) == ["0: search /"]
  bench
}

test "a loaded worker is asked to split, once at a time, and only while another is idle" {
  var bench = two_workers()
  expect bench.after(19ms).is_empty()
  expect bench.after(1ms) == ["0: split"]
  expect bench.after(1s).is_empty()
  expect bench.says(0, "give") is none and bench.after(0s).is_empty()
  expect bench.after(20ms) == ["0: split"]
  expect bench.says(0, "give /3") is none and bench.after(0s) == ["1: search /3"]
  expect bench.after(1s).is_empty()
  expect bench.says(0, "done / a=2") is none and bench.after(0s) == ["1: split"]
  expect bench.coordinator.ending() is none
  expect bench.says(1, "done /3 a=5 b=1") is none and bench.says(1, "give") is none
  expect bench.coordinator.ending() == :final
  expect bench.coordinator.ledger.totals().words() == ["a=7", "b=1"]
}

test "a child that breaks the protocol isn't listened to again" {
  (line, fault) = each(
    ("hello", Fault.unreadable),
    ("ready s", Fault.out_of_turn),
    ("give /", Fault.not_its_gift),
    ("give /1 /1/2", Fault.not_its_gift),
    ("done /1 a=1", Fault.not_its_branch),
  )
  var bench = two_workers()
  expect bench.says(0, line) == fault
  expect bench.says(0, "done / a=1") is none and bench.coordinator.ledger.finished.is_empty()
  expect bench.dies(0) == retry([])
}

test "a repeated done isn't counted for the next branch" {
  var bench = two_workers()
  expect bench.says(0, "give /1") is none and bench.says(0, "done / a=1") is none
  expect bench.after(0s) == ["0: search /1"]
  expect bench.says(0, "done / a=1") == :not_its_branch
  expect bench.coordinator.ledger.totals().words() == ["a=1"]
}

test "a branch that keeps killing children uses up its attempts, and the rest is finished" {
  var bench = two_workers()
  expect bench.says(0, "give /1") is none and bench.after(0s) == ["1: search /1"]
  expect bench.dies(0) == retry([])
  expect bench.after(0s) == ["start 0"] and bench.says(0, "ready s") is none
  expect bench.after(0s) == ["0: search / skip /1"]
  expect bench.dies(0) == last_attempt([]) and bench.coordinator.ending() is none
  expect bench.says(1, "done /1 a=1") is none and bench.coordinator.ending() == :stuck
}

test "a program for another search gets no work, and isn't started for ever" {
  var bench = Bench.new(1, "s")
  for loss in [no_consequence, retirement] {
    expect bench.after(0s) == ["start 0"] and bench.says(0, "ready t") == :other_search
    expect bench.after(0s).is_empty() and bench.dies(0) == loss
  }

  expect bench.after(1h).is_empty() and bench.coordinator.ending() == :no_workers
}

test "a child can't report before it's ready, or for another's branch" {
  line = each("give", "give /1", "done / a=1")
  var bench = Bench.new(2)
  _ = bench.after(0s)
  expect bench.says(0, "ready s") is none and bench.after(0s) == ["0: search /"]
  expect bench.says(1, line) == :out_of_turn

  bench = two_workers()
  expect bench.says(1, "give /1") == :not_its_gift
  bench = two_workers()
  expect bench.says(1, "done / a=1") == :not_its_branch
  expect bench.coordinator.ledger.waiting.is_empty()
    and bench.coordinator.ledger.finished.is_empty()
}

test "finishing a branch gives a worker back its attempts" {
  var bench = Bench.new(1)
  expect bench.after(0s) == ["start 0"] and bench.dies(0) == no_consequence
  expect bench.after(0s) == ["start 0"] and bench.says(0, "ready s") is none
  expect bench.after(0s) == ["0: search /"] and bench.says(0, "give /1") is none
  expect bench.says(0, "done / a=1") is none and bench.dies(0) == wait_of(1s)
  expect bench.coordinator.ending() is none
  expect bench.after(1s) == ["start 0"] and bench.dies(0) == wait_of(2s)
  expect bench.coordinator.ending() == :no_workers
}

test "a worker's wait doubles up to a minute, and finishing a branch resets it" {
  var bench = two_workers()
  expect bench.says(0, "give /1") is none
  for wait in [1s, 2s, 4s, 8s, 16s, 32s, 1m, 1m] {
    expect bench.dies(1) == wait_of(wait) and bench.coordinator.ending() is none
    expect not bench.after(wait - 1ms).has("start 1") and bench.after(1ms).has("start 1")
  }

  expect bench.says(1, "ready s") is none and bench.after(0s) == ["1: search /1"]
  expect bench.says(1, "done /1") is none and bench.dies(1) == wait_of(1s)
}

test "a ready child keeps a run going though its worker has no attempts left, as does its heir" {
  var bench = two_workers()
  expect bench.says(0, "give /1") is none and bench.says(0, "done /") is none
  expect bench.dies(0) == wait_of(1s) and bench.dies(1) == wait_of(1s)
  expect bench.after(1s) == ["start 0", "start 1"] and bench.dies(0) == wait_of(2s)
  expect bench.after(2s) == ["start 0"] and bench.says(0, "ready s") is none
  expect bench.dies(1) == wait_of(2s) and bench.coordinator.ending() is none
  expect bench.after(0s) == ["0: search /1"] and bench.dies(0) == retry([1])
  expect bench.coordinator.ending() is none and bench.after(0s) == ["start 0"]
  expect bench.dies(0) == wait_of(4s) and bench.coordinator.ending() == :no_workers
}

test "a long search is asked to wrap up, once" {
  var bench = two_workers()
  expect bench.after(1m) == ["0: wrap-up"] and bench.after(1h).is_empty()
}

test "a stop keeps what was counted, and begins nothing new" {
  var bench = two_workers()
  bench.coordinator.stop()
  expect bench.after(0s) == ["0: wrap-up"] and bench.coordinator.ending() is none
  expect bench.says(0, "give /1") is none and bench.says(0, "done / a=1") is none
  expect bench.dies(1) == no_consequence and bench.after(0s).is_empty()
  expect bench.coordinator.ending() == :stopped
}

// Worker 0 is the run's own, and has just been started. Worker 1 is a guest's.
fn with_a_guest(search_name: Text? = none) -> Bench {
  var bench = Bench.new(1, search_name, is_listening: true)
  expect bench.coordinator.admit(GuestId(1)) == 1 and bench.after(0s) == ["start 0"]
  bench
}

// Worker 0 has the rest of the search.
fn with_a_guest_on_a_branch() -> Bench {
  var bench = with_a_guest()
  expect bench.says(0, "ready s") is none and bench.after(0s) == ["0: search /", "start 1"]
  expect bench.says(1, "ready s") is none and bench.says(0, "give /1") is none
  expect bench.after(0s) == ["1: search /1"]
  bench
}

test "a guest can't name the search, or keep a mistyped command from failing" {
  var bench = with_a_guest(each(none, "s"))
  expect bench.dies(0) == no_consequence and bench.after(1h) == ["start 0"]
  expect bench.dies(0) == retirement and bench.coordinator.ending() == :no_workers
  expect bench.says(1, "ready s") == :out_of_turn and not bench.coordinator.is_confirmed
}

test "the worker of -j 0 is replaced until it has given the name, and then isn't missed" {
  var bench = Bench.new(0, is_listening: true)
  expect bench.after(0s) == ["start 0"] and bench.dies(0) == no_consequence
  expect bench.after(0s) == ["start 0"] and not bench.coordinator.is_done_naming(0)
  expect bench.says(0, "ready s") is none and bench.coordinator.is_done_naming(0)
  expect bench.after(1h).is_empty() and bench.dies(0) is none
  expect bench.after(1h).is_empty() and bench.coordinator.ending() is none
}

test "once its search is named, a listening run outlasts all its workers" {
  var bench = with_a_guest_on_a_branch()
  expect bench.coordinator.release(1) == [1] and bench.dies(0) == retry([])
  for wait in [1s, 2s, 4s] {
    expect bench.after(1m) == ["start 0"] and bench.dies(0) == wait_of(wait)
    expect bench.coordinator.ending() is none
  }
}

test "a lost guest's branch waits again without its gifts, and keeps all its attempts" {
  var bench = with_a_guest_on_a_branch()
  expect bench.says(1, "give /1/5") is none and bench.says(0, "done /") is none
  expect bench.after(0s) == ["0: search /1/5"]
  for _ in 0..5 {
    expect bench.coordinator.release(1) == [1] and bench.after(0s).is_empty()
    expect bench.coordinator.admit(GuestId(1)) == 1 and bench.after(0s) == ["start 1"]
    expect bench.says(1, "ready s") is none and bench.after(0s) == ["1: search /1 skip /1/5"]
  }

  expect bench.dies(1) == retry([1], :lasting(1s)) and bench.after(1s) == ["start 1"]
  expect bench.says(1, "ready s") is none and bench.after(0s) == ["1: search /1 skip /1/5"]
  is_leaving = each(true, false)
  if is_leaving { bench.coordinator.excuse(1) }
  expect bench.dies(1) == if is_leaving { retry([1]) } else { last_attempt([1], :lasting(2s)) }
  expect bench.after(2s).has("start 1") == not is_leaving
}

test "a leaving guest wraps up, and nothing more is given to it or split for it" {
  var bench = with_a_guest_on_a_branch()
  bench.coordinator.excuse(1)
  expect bench.after(0s) == ["1: wrap-up"]
  expect bench.says(1, each("give", "give /1/5")) is none and bench.says(1, "done /1 a=3") is none
  expect bench.after(1s).is_empty() and bench.coordinator.ledger.totals().words() == ["a=3"]
}

test "a guest is free to go once it's leaving and none of its workers has a branch" {
  var bench = with_a_guest_on_a_branch()
  expect bench.coordinator.admit(GuestId(2)) == 2 and bench.coordinator.admit(GuestId(1)) == 3
  expect bench.coordinator.workers_of(GuestId(1)) == [1, 3]
  for id in [1, 3] { bench.coordinator.excuse(id) }
  expect bench.coordinator.guests_free_to_go().is_empty()
  expect bench.says(1, "done /1") is none
  expect bench.coordinator.guests_free_to_go().keys() == [GuestId(1)]

  for id in [1, 3] { _ = bench.coordinator.release(id) }
  expect bench.coordinator.guests_free_to_go().is_empty()
  expect [0, 1, 2, 3, 4].filter(id => bench.coordinator.guest_of(id) is not none) == [2]
}

// Goes by the lines alone: what a child was sent, and what it has said since.
test "however children answer, fail and die, what they've owed for 5 s is overdue just once" (
  seed: u32,
) {
  var rng = random.new(seed), bench = Bench.new(3), has_child = Set<WorkerId>()
  var owed = Map<(WorkerId, Answer), MonotonicTime>()
  for step in 0..200 {
    before = bench.now
    for action in bench.after([1ms, 2500ms, 4999ms, 20s][rng.below(4)]) {
      for id in 0..3 {
        if action == "start {id}" { has_child.add(id) }
        if action == "start {id}" { owed[(id, :ready)] = bench.now }
        if action == "{id}: split" { owed[(id, :to_split)] = bench.now }
        if action == "{id}: wrap-up" { owed[(id, :to_wrap_up)] = bench.now }
      }
    }

    late = owed.keys().filter(debt => bench.now - owed[debt] >= 5s)
    overdue = bench.coordinator.overdue(after: before, until: bench.now)
    expect overdue.size == late.size and Set.of(overdue) == Set.of(late)
    for debt in late { _ = owed.swap_remove(debt) }

    id = rng.below(3)
    if not has_child.has(id) { continue }
    held = bench.coordinator.ledger.assigned.get(id)?.prefix else []
    line = match rng.below(12) {
      0 => "oops"
      1..=3 => "give"
      4..=5 => "give {protocol.prefix_text(held + [step])}"
      6 => "done {protocol.prefix_text(held)}"
      else => if bench.coordinator.workers[id].stage is :starting(_) { "ready s" } else { continue }
    }

    is_fault = bench.says(id, line) is not none
    owed.retain(
      (debt, _) => debt.0 != id
        or (not is_fault and line.starts_with("give") and debt.1 != :to_split)
    )
    if is_fault {
      _ = bench.dies(id)
      _ = has_child.swap_remove(id)
    }
  }
}

// What the rules for restarts say of one worker.
data ModelWorker {
  has_child: Bool = false,
  is_ready: Bool = false,
  // Its last child died with a branch, so the next one is to be given its chance.
  is_replacing: Bool = false,
  attempts_used: Int = 0,
  next_wait_ms: Int = 1000,
  wait_left_ms: Int = 0,
}

test "whenever children die, workers start again on time and the run ends only when it should" (
  seed: u32,
) {
  var rng = random.new(seed), is_named = false
  var workers = List.filled(1 + rng.below(3), ModelWorker {}), bench = Bench.new(workers.size)
  for _ in 0..300 {
    ms = [0, 1, 999, 1000, 15_000, 59_999][rng.below(6)]
    var starts = List<Text>()
    for id, edit worker in workers {
      worker.wait_left_ms -= ms
      is_due = if is_named { worker.wait_left_ms <= 0 } else { worker.attempts_used < 2 }
      if is_due and not worker.has_child {
        worker.has_child = true
        starts.push("start {id}")
      }
    }

    expect bench.after(1ms * ms).filter(action => action.starts_with("start")) == starts

    // Worker 0 fails less often, so that the others' waits have time to grow.
    id = rng.below(workers.size)
    edit worker = workers[id]
    if not worker.has_child { continue }
    prefix = bench.coordinator.ledger.assigned.get(id)?.prefix
    if rng.below(10) < if id == 0 { 1 } else { 7 } {
      _ = bench.dies(id)
      worker = ModelWorker { ..worker, has_child: false, is_ready: false }
      worker.is_replacing = prefix is not none
      if prefix is none { worker.attempts_used += 1 }
      if prefix is none and is_named {
        worker.wait_left_ms = worker.next_wait_ms
        worker.next_wait_ms = min(2 * worker.next_wait_ms, 60_000)
      }
    } else if not worker.is_ready {
      expect bench.says(id, "ready s") is none
      worker.is_ready = true
      is_named = true
    } else if prefix is some(held) {
      expect bench.says(id, "give {protocol.prefix_text(held + [0])}") is none
      expect bench.says(id, "done {protocol.prefix_text(held)}") is none
      worker = ModelWorker { has_child: true, is_ready: true }
    }

    is_hopeless = workers.all(
      other => other.attempts_used >= 2 and not other.is_ready and not other.is_replacing
    )
    expect (bench.coordinator.ending() == :no_workers) == is_hopeless
    if bench.coordinator.ending() is not none { break }
  }
}

// A worker, as the rules for attempts see it. The run's own are on machine 0.
data Seat {
  machine: Int,
  is_staying: Bool = true,
  has_child: Bool = false,
  is_ready: Bool = false,
  held: Prefix? = none,
  next_wait: Duration = 1s,
  wait_left: Duration = 0s,
}

// What a run's lines say of its workers, its waiting branches and the deaths on each machine.
data Record {
  seats: Map<WorkerId, Seat> = Map(),
  waiting: List<Prefix> = [[]],
  deaths: List<(Int, Prefix)> = [],
}

fn Record.open_to(self, seat: Seat) -> List<Prefix> {
  @waiting.filter(prefix => @deaths.count(death => death == (seat.machine, prefix)) < 2)
}

fn Record.expect_plan(edit self, edit bench: Bench, time: Duration) {
  bench.now += time
  for _, edit seat in @seats { seat.wait_left -= time }
  for action in bench.coordinator.plan(bench.now) {
    if action is :start(id) {
      expect @seats[id].wait_left <= 0s
      @seats[id].has_child = true
    } else if action is :send(id, :search(prefix, _)) {
      open = @open_to(@seats[id])
      expect open.has(prefix) and open.all(other => other.size <= prefix.size)
      @waiting.retain(other => other != prefix)
      @seats[id].held = prefix
    }
  }

  for seat in @seats.values().filter(seat => seat.is_staying) {
    expect seat.has_child or seat.wait_left > 0s
    if seat.is_ready and seat.held is none { expect @open_to(seat) == [] }
  }
}

fn Record.note_death(edit self, id: WorkerId) {
  edit seat = @seats[id]
  if seat.held is none or seat.machine != 0 {
    seat.wait_left = seat.next_wait
    seat.next_wait = min(seat.next_wait * 2, 1m)
  }

  if seat.held is some(prefix) {
    @waiting.push(prefix)
    if seat.is_staying { @deaths.push((seat.machine, prefix)) }
  }

  seat = Seat { ..seat, has_child: false, is_ready: false, held: none }
}

fn Record.is_stuck(self) -> Bool {
  there = @seats.values().filter(seat => seat.is_staying)
  @seats.all((_, seat) => seat.held is none)
    and not there.is_empty()
    and there.all(seat => @open_to(seat).is_empty())
}

test "however guests come and go and children die, each machine has its own attempts" (seed: u32) {
  var rng = random.new(seed), record = Record {}
  jobs = rng.below(3)
  var bench = Bench.new(jobs, is_listening: true)
  for id, _ in bench.after(0s) {
    expect bench.says(id, "ready s") is none
    if jobs > 0 {
      record.seats[id] = Seat { machine: 0, has_child: true, is_ready: true }
    }
  }

  for step in 1..300 {
    record.expect_plan(edit bench, [0s, 999ms, 1s, 1m][rng.below(4)])
    if rng.below(1 + 10 * record.seats.size) == 0 {
      for _ in 0..=rng.below(2) {
        record.seats[bench.coordinator.admit(GuestId(step))] = Seat { machine: step }
      }
    }

    id = rng.choice(record.seats.keys()) else panic("a guest comes whenever there's nobody")
    seat = record.seats[id]
    if seat.machine != 0 and rng.below(15) == 0 {
      is_lost = not seat.is_staying or rng.below(2) == 0
      for mate in record.seats.keys().filter(other => record.seats[other].machine == seat.machine) {
        if is_lost {
          _ = bench.coordinator.release(mate)
          if record.seats.swap_remove(mate)?.held is some(prefix) { record.waiting.push(prefix) }
        } else {
          bench.coordinator.excuse(mate)
          record.seats[mate].is_staying = false
        }
      }
    } else if seat.has_child and rng.below(if seat.held is none { 10 } else { 2 }) == 0 {
      _ = bench.dies(id)
      record.note_death(id)
    } else if seat.has_child and not seat.is_ready {
      expect bench.says(id, "ready s") is none
      record.seats[id].is_ready = true
    } else if seat.held is some(prefix) {
      if record.waiting.is_empty() or rng.below(2) == 0 {
        expect bench.says(id, "give {protocol.prefix_text(prefix + [step])}") is none
        record.waiting.push(prefix + [step])
      } else {
        expect bench.says(id, "done {protocol.prefix_text(prefix)}") is none
        record.seats[id] = Seat { ..seat, held: none, next_wait: 1s }
      }
    }

    expect bench.coordinator.ending() == if record.is_stuck() { Ending.stuck } else { none }
  }
}

// A search program with its two pipes. One that has died can still have reports in its pipe.
data Child {
  tiler: Tiler,
  orders: Deque<Order> = Deque(),
  reports: Deque<Report>,
  is_dead: Bool = false,
}

fn Child.new(puzzle: Puzzle) -> Child {
  var reports = Deque<Report>()
  reports.push_back(:ready("s"))
  Child { tiler: Tiler.new(puzzle), reports }
}

// Reads an order or searches a little, and may die before any line that it would write.
fn Child.run(edit self, edit rng: random.Rng, may_die: Bool) {
  var reports = List<Report>()
  if rng.below(2) == 0 and @orders.pop_front() is some(order) {
    reports = @tiler.obey(order)
  } else if @tiler.work(rng.below(8)) is some(report) {
    reports.push(report)
  }

  if may_die and rng.below(15) == 0 {
    @is_dead = true
    reports.truncate(rng.below(3))
  }

  for report in reports { @reports.push_back(report) }
}

// A coordinator and its children, which take their steps in a random order.
type Race {
  board: Puzzle,
  rng: random.Rng,
  now: MonotonicTime,
  coordinator: Coordinator,
  children: Map<WorkerId, Child> = Map(),
}

fn random_policy(edit rng: random.Rng) -> Policy {
  Policy {
    jobs: 1 + rng.below(5),
    branch_attempts: 1000,
    worker_attempts: 1000,
    wrap_up_after: 1ms * rng.below(1000),
  }
}

fn Race.new(seed: u32, is_listening: Bool = false) -> Race {
  var rng = random.new(seed)
  policy = Policy { ..random_policy(edit rng), is_listening }
  coordinator = Coordinator.new(policy, Ledger.new(), none)
  board = puzzle.parse("board\n#...\n....\n....\ntile\n##\ntile\n#")
  Race { board, rng, now: Clock.monotonic(), coordinator }
}

fn Race.unbroken_counts(self) -> Counts {
  var alone = Tiler.new(@board)
  _ = alone.obey(:search([], []))
  some(:done(_, counts)) = alone.work(100_000) else panic("the puzzle is small")
  counts
}

fn Race.step(edit self, may_die: Bool) {
  @now += 2ms
  for action in @coordinator.plan(@now) {
    match action {
      :start(id) => @children[id] = Child.new(@board)
      :send(id, order) => @children[id].orders.push_back(order)
    }
  }

  id = @rng.below(@coordinator.workers.size)
  edit child = @children.get(id) else return
  if not child.is_dead and @rng.below(2) == 0 {
    child.run(edit @rng, may_die)
  } else if child.reports.pop_front() is some(report) {
    expect @coordinator.hear(id, report, @now) is none
  } else if child.is_dead {
    _ = @coordinator.bury(id, @now)
    _ = @children.swap_remove(id)
  }
}

fn Race.expect_unbroken_counts(edit self) {
  for step in 0..100_000 {
    if @coordinator.ending() is not none { break }
    @step(may_die: step < 2000)
  }

  expect @coordinator.ending() == :final
  expect @coordinator.ledger.totals() == @unbroken_counts()
    and @coordinator.ledger.finished.size == 1
}

test "however children race and die, the counts are those of one unbroken search" (seed: u32) {
  var race = Race.new(seed)
  race.expect_unbroken_counts()
}

fn expect_unbroken_counts_with_guests(seed: u32) {
  var race = Race.new(seed, is_listening: true), guests = List<WorkerId>()
  for round in 0..100 {
    for _ in 0..race.rng.below(40) { race.step(may_die: true) }
    at = race.rng.below(4)
    if at >= guests.size {
      guests.push(race.coordinator.admit(GuestId(round)))
    } else if race.rng.below(2) == 0 {
      race.coordinator.excuse(guests[at])
    } else {
      _ = race.coordinator.release(guests[at])
      _ = race.children.swap_remove(guests.remove(at))
    }
  }

  expect race.coordinator.workers.size <= race.coordinator.policy.jobs + 4
  race.expect_unbroken_counts()
}

test "they're the same however guests come, leave and are lost" (seed: u32) {
  expect_unbroken_counts_with_guests(seed)
}

test "they're the same when the search depends on a worker that has to wait to start again" {
  expect_unbroken_counts_with_guests(12031)
}

test "they're the same if the run is stopped or killed, and resumed with other options" (
  seed: u32,
) {
  var race = Race.new(seed)
  for _ in 0..4 {
    for _ in 0..=race.rng.below(150) { race.step(may_die: true) }
    if race.rng.below(2) == 0 {
      race.coordinator.stop()
      while race.coordinator.ending() is none { race.step(may_die: true) }
    }

    saved = Snapshot.decode(Snapshot.of(race.coordinator.ledger, [], "s").encode())
    race.coordinator = Coordinator.new(random_policy(edit race.rng), saved.restore(), "s")
  }

  race.expect_unbroken_counts()
}
