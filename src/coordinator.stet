// Decides what each worker does next, and what to make of what it says. It uses no ports: the
// runner tells it what happened and when, and carries out its actions.
import ./branch { Branch, Prefix }
import ./counts { Name }
import ./ledger {
  Finished, Ledger, WorkerId, others_keep_theirs, stays_exact, times_counted, total_of,
}
import ./machine { GuestId, Machine }
import ./protocol { Order, Report }

// A worker counts as loaded once it has had a branch for this long. One that had nothing to give is
// left alone for as long again.
pub const split_delay = 20ms

// An answer that has been owed for this long is overdue.
pub const patience = 5s

// A worker that has to wait before it starts another child waits twice as long each time.
const first_wait = 1s
const longest_wait = 1m
type Wait = Duration where first_wait <= it <= longest_wait

pub type Positive = Int where it >= 1, "has to be at least 1"

pub data Policy {
  // With none, there's still one worker, to give the search's name.
  jobs: Size,
  // How many children may die with one branch on one machine.
  branch_attempts: Positive,
  // How many of one worker's children may die without a branch.
  worker_attempts: Positive,
  wrap_up_after: Duration,
  is_listening: Bool = false,
} where jobs > 0 or is_listening

pub type Action = start(WorkerId) | send(WorkerId, Order)

// A child that does one of these can't be trusted any more, and has to be killed.
pub table Fault  | message: LogLine {
  unreadable     | "printed a line that isn't a report"
  out_of_turn    | "didn't say `ready` first, and only once"
  other_search   | "named a different search"
  not_its_gift   | "gave away a prefix that isn't its own"
  not_its_branch | "reported counts for a branch that isn't its own"
}

// What a child can owe.
pub table Answer | description: LogLine {
  ready          | "`ready`"
  to_split       | "`give` or `done` after `split`"
  to_wrap_up     | "`done` after `wrap-up`"
}

// What came of a child's death, for the branch that it had and for its worker.
pub data Loss { branch: BranchFate?, pause: Pause? }

pub type BranchFate = retry(Prefix) | last_attempt(Prefix)

// How long a worker goes without a child.
pub type Pause = lasting(Duration) | until_named

pub type Ending = final | stopped | stuck | no_workers

// When a request may be made, or when it was made if it's still to be answered.
type Request = due(MonotonicTime) | sent(MonotonicTime)

data Job {
  split: Request,
  // This limits what a death can cost.
  wrap_up: Request,
}

// A worker is a place for one child, and gets a new child when the last one dies.
type Stage =
  | vacant
  | waiting(until: MonotonicTime)
  | retired  // It used up its attempts before the search was confirmed, and waits for that.
  | starting(since: MonotonicTime)
  | idle
  | busy(Job)
  | condemned

// How long a worker is here for.
type Presence =
  | staying
  | until_named  // The worker of `-j 0`. Its child gives the search's name, and gets no branch.
  | leaving      // It wraps up any branch that it has, and gets no other.
  | gone         // Its number is free for the next guest.

data Worker {
  // This alone says whose worker it is.
  machine: Machine,
  presence: Presence = :staying,
  stage: Stage = :vacant,
  // Each child that dies here without a branch uses one, and finishing a branch gives them all
  // back.
  attempts_used: Int = 0,
  next_wait: Wait = first_wait,
}

// Its machine is there to search, whether or not it has a child just now.
fn Worker.is_staying(self) -> Bool { @presence is :staying }

// Returns none if it's the run's own, or has gone.
fn Worker.guest(self) -> GuestId? {
  if @machine is :guest(guest) and @presence is not :gone { guest } else { none }
}

fn Worker.wants_work(self) -> Bool { @stage is :idle and @is_staying() }

fn Worker.count_death(edit self, had_branch: Bool, worker_attempts: Positive) {
  if had_branch {
    // The run mustn't end before the replacement has had its chance.
    @attempts_used = min(@attempts_used, worker_attempts - 1)
  } else {
    @attempts_used += 1
  }
}

fn Worker.begin_pause(edit self, pause: Pause, now: MonotonicTime) {
  match pause {
    :lasting(wait) => {
      @stage = :waiting(now + wait)
      @next_wait = min(@next_wait * 2, longest_wait)
    }
    :until_named => @stage = :retired
  }
}

fn Worker.is_due_to_start(self, now: MonotonicTime, is_confirmed: Bool) -> Bool {
  is_wanted = if is_confirmed { @is_staying() } else { @machine is :home }
  if not is_wanted { return false }
  match @stage {
    :vacant => true
    :waiting(until) => until <= now
    :retired => is_confirmed
    :starting(_) | :idle | :busy(_) | :condemned => false
  }
}

// Such a worker goes on trying, but the run doesn't go on for its sake. That holds even while it
// has a child that's yet to say `ready`, or children that fail in turn could keep a run going for
// ever. A guest's attempts don't count, since it can't name the search.
fn Worker.is_spent(self, worker_attempts: Positive) -> Bool {
  (@attempts_used >= worker_attempts or @machine is not :home)
    and @stage is not (:idle | :busy(_) | :condemned)
}

fn Worker.owed_since(self, answer: Answer) -> MonotonicTime? {
  match (answer, @stage) {
    (:ready, :starting(since)) => since
    (:to_split, :busy(Job { split: :sent(since), .. })) => since
    (:to_wrap_up, :busy(Job { wrap_up: :sent(since), .. })) => since
    else => none
  }
}

pub type Coordinator {
  pub readonly ledger: Ledger,
  pub readonly search_name: Text?,
  // Whether a child of this run has given that name. Till then the ledger may be another search's.
  pub readonly is_confirmed: Bool = false,
  is_stopping: Bool = false,
  policy: Policy,
  workers: List<Worker>,
}
  claim not @is_confirmed or @search_name is not none

  // Until the search is confirmed, no child is trusted and no branch is given out.
  claim @is_confirmed or every id: WorkerId { not @is_trusted(id) and not @ledger.assigned.has(id) }

  // A busy worker has a branch. Any other has none, unless its condemned child is still to die.
  claim every id: WorkerId {
    @is_condemned(id) or @ledger.assigned.has(id) == (@workers.get(id)?.stage is some(:busy(_)))
  }

  // Until the search is confirmed, only the run's own children are started.
  claim @is_confirmed
    or every worker in @workers { worker.machine is :home or worker.stage is not :starting(_) }

  // A guest that has gone holds no branch, and has no child to be listened to.
  claim every id, worker in @workers {
    if worker.presence is :gone {
      not @ledger.assigned.has(id) and worker.stage is not (:starting(_) | :idle)
    }
  }

  // Only guests leave.
  claim every worker in @workers {
    if worker.presence is :leaving | :gone { worker.machine is :guest(_) }
  }

  // A death can't be put down to the wrong machine: a worker keeps its own until its number is
  // given to another guest's.
  claim every method except [admit] {
    every id: WorkerId { @workers.get(id)?.machine == (old @workers).get(id)?.machine }
  }

  // A search never changes its name.
  claim every method { old @search_name is none or @search_name == old @search_name }

  // A run only stops when it's told to.
  claim every method except [stop] { @is_stopping == old @is_stopping }

  // Only what a child says can add to the counts, confirm the search or earn that child work.
  claim every method except [hear, accept] {
    identical(@ledger.finished, old @ledger.finished)
      and @is_confirmed == old @is_confirmed
      and every id: WorkerId { (old self).is_trusted(id) or not @is_trusted(id) }
  }

  // A child that has broken the protocol isn't forgiven. Its worker waits for it to die, or for its
  // guest to go.
  claim every method except [bury, accept, admit, release] {
    every id: WorkerId { @is_condemned(id) or not (old self).is_condemned(id) }
  }

// Whether a worker's child has named this search, and has kept to the protocol since.
spec fn Coordinator.is_trusted(self, id: WorkerId) -> Bool {
  @workers.get(id)?.stage is some(:idle | :busy(_))
}

pub spec fn Coordinator.is_condemned(self, id: WorkerId) -> Bool {
  @workers.get(id)?.stage is some(:condemned)
}

spec fn Coordinator.is_anyone_idle(self) -> Bool {
  any worker in @workers { worker.stage is :idle and worker.presence is :staying }
}

spec fn has_used_up(worker: Worker, branches: [Branch], attempts: Int) -> Bool {
  every branch in branches { branch.deaths_on(worker.machine) >= attempts }
}

spec fn Coordinator.has_nothing_for_the_idle(self) -> Bool {
  every worker in @workers {
    if worker.stage is :idle and worker.presence is :staying {
      has_used_up(worker, @ledger.waiting.items(), @policy.branch_attempts)
    }
  }
}

// Returns none if that number is the run's own, or nobody's.
pub fn Coordinator.guest_of(self, id: WorkerId) -> GuestId? {
  claim every guest: GuestId {
    (result == guest)
      == (@workers.get(id) is some(worker)
        and worker.machine == :guest(guest)
        and worker.presence is not :gone)
  }

  (try @workers.get(id)).guest()
}

pub fn Coordinator.workers_of(self, guest: GuestId) -> List<WorkerId> {
  claim every id: WorkerId { result.has(id) == (@guest_of(id) == guest) }

  var ids = List<WorkerId>()
  for id, worker in @workers {
    invariant every other: WorkerId { ids.has(other) == (other < id and @guest_of(other) == guest) }

    if worker.guest() == guest { ids.push(id) }
  }

  ids
}

// Whether this worker was only here to give the search's name, and has given it.
pub fn Coordinator.is_done_naming(self, id: WorkerId) -> Bool {
  @workers[id].presence is :until_named and @is_confirmed
}

pub fn Coordinator.is_idle(self, id: WorkerId) -> Bool { @workers[id].stage is :idle }

pub fn Coordinator.is_out_of_attempts(self, guest: GuestId) -> Bool {
  @workers.all(worker => worker.guest() != guest or worker.attempts_used >= @policy.worker_attempts)
}

// Returns the guests that are leaving, and have no branch left to wrap up.
pub fn Coordinator.guests_free_to_go(self) -> Set<GuestId> {
  var leaving = Set<GuestId>(), busy = Set<GuestId>()
  for id, worker in @workers {
    if worker.presence is :leaving and worker.machine is :guest(guest) {
      leaving.add(guest)
      if @ledger.assigned.has(id) { busy.add(guest) }
    }
  }

  leaving.difference(busy)
}

// `search_name` is none for a new search, which is named by the first child that's ready.
pub fn Coordinator.new(policy: Policy, take ledger: Ledger, search_name: Text?) -> Coordinator {
  require ledger.assigned.is_empty()
  claim identical(result.ledger, ledger) and result.search_name == search_name
  claim not result.is_confirmed and not result.is_stopping
  claim every worker in result.workers { worker.machine is :home }

  workers: List<Worker> = if policy.jobs == 0 {
    [Worker { machine: :home, presence: :until_named }]
  } else {
    List.filled(policy.jobs, Worker { machine: :home })
  }

  Coordinator { ledger, search_name, policy, workers }
}

// From now on no work is begun, and busy workers are asked to wrap up.
pub fn Coordinator.stop(edit self) {
  claim @is_stopping and identical(@ledger, old @ledger)

  @is_stopping = true
}

// Makes a place for one of a guest's workers, and returns its number.
pub fn Coordinator.admit(edit self, guest: GuestId) -> WorkerId {
  claim identical(@ledger, old @ledger)
  claim @workers.get(result) == Worker { machine: :guest(guest) }

  // It's never the number of a worker that's still here.
  claim every id, worker in old @workers {
    worker.presence is :gone or (id != result and @workers.get(id) == worker)
  }

  newcomer = Worker { machine: :guest(guest) }
  if @workers.find_where(worker => worker.presence is :gone) is some(free) {
    @workers[free] = newcomer
    return free
  }

  @workers.push(newcomer)
  @workers.size - 1
}

// Notes that a worker's guest has been told to stop.
pub fn Coordinator.excuse(edit self, id: WorkerId) {
  require @guest_of(id) is not none
  claim identical(@ledger, old @ledger)

  @workers[id].presence = :leaving
}

// Notes that a worker's guest has left or is lost. Returns the prefix of the branch that it had.
pub fn Coordinator.release(edit self, id: WorkerId) -> Prefix? {
  require @guest_of(id) is not none
  claim @workers[id].presence is :gone
  claim waits_again_for_free(old self, self, id)

  prefix = @ledger.assigned.get(id)?.prefix
  @workers[id] = Worker { machine: @workers[id].machine, presence: :gone }
  @ledger.recover(id)
  prefix
}

// Just what the worker still owned goes back to waiting, and no branch uses up an attempt.
spec fn waits_again_for_free(before: Coordinator, after: Coordinator, id: WorkerId) -> Bool {
  not after.ledger.assigned.has(id)
    and others_keep_theirs(before.ledger.assigned, after.ledger.assigned, id)
    and if before.ledger.assigned.get(id) is some(held) {
      is_permutation(after.ledger.waiting.items(), before.ledger.waiting.items() + [held])
    } else {
      identical(after.ledger, before.ledger)
    }
}

// The actions tell each worker that has gained a branch to search just that branch, once, and tell
// no other worker to search. Nobody's branch is changed or taken away.
spec fn orders_match(
  actions: [Action],
  before: Map<WorkerId, Branch>,
  after: Map<WorkerId, Branch>,
) -> Bool {
  (every id: WorkerId { not before.has(id) or after.get(id) == before.get(id) })
    and (every id: WorkerId {
      actions.count(action => action is :send(to, :search(_, _)) and to == id)
        == Int(after.has(id) and not before.has(id))
    })
    and every action in actions {
      if action is :send(id, :search(prefix, skipped)) {
        after.get(id) is some(branch)
          and prefix == branch.prefix
          and every hole: Prefix { skipped.has(hole) == branch.skips(hole) }
      }
    }
}

// No worker gains a branch whose attempts are used up on its machine.
spec fn respects_attempts(before: Coordinator, after: Coordinator) -> Bool {
  every id, worker in before.workers {
    if after.ledger.assigned.get(id) is some(branch) and not before.ledger.assigned.has(id) {
      branch.deaths_on(worker.machine) < before.policy.branch_attempts
    }
  }
}

// Each worker that's due to be asked for work, and isn't wrapping up already, is asked.
spec fn asks_the_loaded(actions: [Action], workers: [Worker], now: MonotonicTime) -> Bool {
  every id, worker in workers {
    if worker.stage is :busy(job) and job.wrap_up is :due(_) and job.split is :due(time) {
      now < time or actions.has(:send(id, :split)) or actions.has(:send(id, :wrap_up))
    }
  }
}

// A child is started for just the workers that are staying, have none, and have no wait left.
spec fn starts_the_rested(actions: [Action], workers: [Worker], now: MonotonicTime) -> Bool {
  every id, worker in workers {
    actions.has(:start(id))
      == (worker.presence is :staying
        and (worker.stage is :vacant | :retired
          or (worker.stage is :waiting(until) and until <= now)))
  }
}

// An answer is owed from the time of the action that calls for it. All else is owed as it was.
spec fn notes_what_is_owed(
  actions: [Action],
  before: [Worker],
  after: [Worker],
  now: MonotonicTime,
) -> Bool {
  after.size == before.size and every id, worker in before {
    every answer: Answer {
      is_called_for = match answer {
        :ready => actions.has(:start(id))
        :to_split => actions.has(:send(id, :split))
        :to_wrap_up => actions.has(:send(id, :wrap_up))
      }

      after[id].owed_since(answer) == if is_called_for { now } else { worker.owed_since(answer) }
    }
  }
}

pub fn Coordinator.plan(edit self, now: MonotonicTime) -> List<Action> {
  claim orders_match(result, old @ledger.assigned, @ledger.assigned)
  claim respects_attempts(old self, self)
  claim notes_what_is_owed(result, old @workers, @workers, now)
  claim every action in result {
    if action is :send(id, _) { (old self).is_trusted(id) }
  }

  // No worker is left idle while there's a branch for it, or a loaded worker that could be asked.
  claim @is_stopping or @has_nothing_for_the_idle()
  claim if @is_anyone_idle() { asks_the_loaded(result, old @workers, now) }

  // Once the search is confirmed, a worker is only without a child while its wait lasts.
  claim if @is_confirmed and not @is_stopping { starts_the_rested(result, old @workers, now) }

  // A worker that isn't staying gets no new branch.
  claim every id, worker in old @workers {
    if worker.presence is not :staying {
      @ledger.assigned.has(id) == (old @ledger.assigned).has(id)
    }
  }

  starts = if @is_stopping { List<Action>() } else { @hand_out_work(now) }
  starts + @ask_for_work(now)
}

fn Coordinator.hand_out_work(edit self, now: MonotonicTime) -> List<Action> {
  claim orders_match(result, old @ledger.assigned, @ledger.assigned)
  claim respects_attempts(old self, self)
  claim @has_nothing_for_the_idle()
  claim every action in result {
    if action is :send(id, _) { (old self).is_trusted(id) }
  }

  claim notes_what_is_owed(result, old @workers, @workers, now)
  claim if @is_confirmed { starts_the_rested(result, old @workers, now) }
  claim every id, worker in old @workers {
    if worker.stage is :busy(_) { @workers.get(id) == worker }
  }

  var actions = List<Action>()
  for id, edit worker in @workers {
    invariant every later in id..@workers.size {
      @workers[later] == (old @workers)[later] and not actions.has(:start(later))
    }

    invariant if @is_confirmed { starts_the_rested(actions, (old @workers)[..id], now) }
    invariant every earlier in @workers[..id] {
      if earlier.wants_work() {
        has_used_up(earlier, @ledger.waiting.items(), @policy.branch_attempts)
      }
    }

    if worker.is_due_to_start(now, @is_confirmed) {
      worker.stage = :starting(now)
      actions.push(:start(id))
    } else if worker.wants_work()
        and @ledger.assign(id, worker.machine, @policy.branch_attempts) is some(branch) {
      worker.stage =
        :busy(Job { split: :due(now + split_delay), wrap_up: :due(now + @policy.wrap_up_after) })
      actions.push(:send(id, :search(branch.prefix, branch.skipped())))
    }
  }

  actions
}

// Every loaded worker is asked, so one that's slow to answer holds nobody up.
fn Coordinator.ask_for_work(edit self, now: MonotonicTime) -> List<Action> {
  claim every action in result {
    action is :send(id, :split | :wrap_up) and (old self).is_trusted(id)
  }

  claim notes_what_is_owed(result, old @workers, @workers, now)
  claim if @is_anyone_idle() { asks_the_loaded(result, old @workers, now) }

  var actions = List<Action>()
  is_anyone_idle = @workers.any(worker => worker.wants_work())
  for id, edit worker in @workers {
    :busy(job) = edit worker.stage else continue
    :due(wrap_up_at) = job.wrap_up else continue
    if @is_stopping or worker.presence is :leaving or wrap_up_at <= now {
      job.wrap_up = :sent(now)
      actions.push(:send(id, :wrap_up))
    } else if is_anyone_idle and job.split is :due(time) and time <= now {
      job.split = :sent(now)
      actions.push(:send(id, :split))
    }
  }

  actions
}

spec fn can_give(branch: Branch, gifts: [Prefix]) -> Bool {
  every at, gift in gifts {
    branch.covers(gift)
      and gift != branch.prefix
      and every earlier in gifts[..at] { not earlier.is_prefix_of(gift) }
  }
}

spec fn is_left_after(kept: Branch, held: Branch, gifts: [Prefix]) -> Bool {
  kept.prefix == held.prefix and every path: Prefix {
    kept.covers(path) == (held.covers(path) and every gift in gifts { not gift.is_prefix_of(path) })
  }
}

// Takes in a line from a worker's child. `report` is none if the line couldn't be read. After a
// fault, whatever else that child says is ignored.
pub fn Coordinator.hear(edit self, id: WorkerId, report: Report?, now: MonotonicTime) -> Fault? {
  // A fault condemns the child, and then nothing that it says has any effect.
  claim @is_condemned(id) == (result is not none or (old self).is_condemned(id))
  claim if (old self).is_condemned(id) { result is none and identical(self, old self) }

  // A line that couldn't be read is a fault, and no part of it changes the tree.
  claim if report is none { @is_condemned(id) and identical(@ledger, old @ledger) }

  // A child is trusted once its first line has named this search, and no other way.
  spec is_accepted = result is none and not (old self).is_condemned(id)
  claim if report is some(:ready(name)) {
    is_accepted == (old @workers[id].stage is :starting(_) and (old @search_name else name) == name)
      and if is_accepted { @search_name == name and @is_confirmed and @is_trusted(id) }
  }

  // Only the run's own child can give or confirm the name.
  claim if old @workers[id].machine is not :home {
    @is_confirmed == old @is_confirmed and @search_name == old @search_name
  }

  claim if is_accepted {
    report is not none and (report is some(:ready(_))) == (old @workers[id].stage is :starting(_))
  }

  claim if not (is_accepted and report is some(:ready(_))) {
    @is_confirmed == old @is_confirmed and ((old self).is_trusted(id) or not @is_trusted(id))
  }

  claim every other: WorkerId {
    other == id or @workers.get(other) == (old @workers).get(other)
  }

  claim others_keep_theirs(old @ledger.assigned, @ledger.assigned, id)

  // A `done` is accepted from the trusted owner of that branch, and nothing else adds to the
  // counts.
  spec owned = (old @ledger.assigned).get(id)
  claim if report is some(:done(prefix, _)) {
    is_accepted == ((old self).is_trusted(id) and owned?.prefix == prefix)
  }

  claim (is_accepted and report is some(:done(_, _)))
    or identical(@ledger.finished, old @ledger.finished)

  // It adds just what it says, and marks just its sender's paths as counted.
  claim if is_accepted and report is some(:done(_, counts)) {
    owned is some(held)
      and not @ledger.assigned.has(id)
      and (every name: Name {
        total_of(@ledger.finished, name) == total_of(old @ledger.finished, name) + counts.of(name)
      })
      and (every path: Prefix {
        times_counted(@ledger.finished, path)
          == times_counted(old @ledger.finished, path) + Int(held.covers(path))
      })
      and stays_exact(old @ledger.finished, @ledger.finished, Finished { branch: held, counts })
  }

  // Gifts are accepted if each is still its giver's, and then just those leave its branch.
  claim if report is some(:give(gifts)) and (old self).is_trusted(id) {
    is_accepted == (gifts.is_empty() or (owned is some(held) and can_give(held, gifts)))
  }

  claim if is_accepted and report is some(:give(gifts)) and owned is some(held) {
    @ledger.assigned.get(id) is some(kept) and is_left_after(kept, held, gifts)
  }

  // A `give` answers a `split` and nothing else. Any other line settles all that's owed.
  claim every answer: Answer {
    @workers[id].owed_since(answer)
      == if is_accepted and report is some(:give(_)) and answer is :to_wrap_up {
        (old @workers)[id].owed_since(answer)
      } else {
        none
      }
  }

  claim report is some(:give(_) | :done(_, _)) or @ledger.assigned.get(id) == owned

  if @workers[id].stage is :condemned { return none }
  fault: Fault? = if report is some(readable) { @accept(id, readable, now) } else { :unreadable }
  if fault is not none { @workers[id].stage = :condemned }
  fault
}

fn Coordinator.accept(edit self, id: WorkerId, report: Report, now: MonotonicTime) -> Fault? {
  edit worker = @workers[id]
  if (worker.stage is :starting(_)) != (report is :ready(_)) { return :out_of_turn }
  match report {
    :ready(name) => {
      if @search_name is some(expected) and name != expected { return :other_search }
      @search_name = name
      @is_confirmed = true
      worker.stage = :idle
    }
    :give(gifts) => {
      for at, gift in gifts {
        invariant if (old @ledger.assigned).get(id) is some(held) {
          @ledger.assigned.get(id) is some(kept)
            and is_left_after(kept, held, gifts[..at])
            and can_give(held, gifts[..at])
        } else {
          at == 0 and not @ledger.assigned.has(id)
        }

        if not @ledger.hand_over(id, gift) { return :not_its_gift }
      }

      if edit worker.stage is :busy(job) {
        job.split = :due(if gifts.is_empty() { now + split_delay } else { now })
      }
    }
    :done(prefix, counts) => {
      if @ledger.assigned.get(id)?.prefix != prefix or not @ledger.finish(id, counts) {
        return :not_its_branch
      }

      worker = Worker { machine: worker.machine, presence: worker.presence, stage: :idle }
    }
  }

  none
}

spec fn Coordinator.fell_overdue(
  self,
  id: WorkerId,
  answer: Answer,
  after: MonotonicTime,
  until: MonotonicTime,
) -> Bool {
  @workers.get(id) is some(worker)
    and worker.owed_since(answer) is some(since)
    and after < since + 5s <= until
}

// Returns the answers that are still owed, and became overdue after one time and by another.
pub fn Coordinator.overdue(
  self,
  after: MonotonicTime,
  until: MonotonicTime,
) -> List<(WorkerId, Answer)> {
  claim every id: WorkerId {
    every answer: Answer {
      result.has((id, answer)) == @fell_overdue(id, answer, after, until)
    }
  }

  var late = List<(WorkerId, Answer)>()
  for id, worker in @workers {
    invariant every other: WorkerId {
      every answer: Answer {
        late.has((other, answer)) == (other < id and @fell_overdue(other, answer, after, until))
      }
    }

    for answer in Answer.all {
      if worker.owed_since(answer) is some(since) and after < since + patience <= until {
        late.push((id, answer))
      }
    }
  }

  late
}

// Notes that a worker's child has ended, or never started. Returns none if that's no loss, since it
// was only there to give the search's name.
pub fn Coordinator.bury(edit self, id: WorkerId, now: MonotonicTime) -> Loss? {
  claim not @ledger.assigned.has(id) and not @is_trusted(id)
  claim others_keep_theirs(old @ledger.assigned, @ledger.assigned, id)
  claim every other: WorkerId {
    other == id or @workers.get(other) == (old @workers).get(other)
  }

  // Unless its worker is leaving, a death with a branch uses an attempt on that worker's machine.
  spec buried = old @workers[id]
  claim if buried.presence is not :leaving and (old @ledger.assigned).get(id) is some(held) {
    is_permutation(
      @ledger.waiting.items(),
      (old @ledger.waiting).items() + [held.after_death_on(buried.machine)],
    )
  } else {
    waits_again_for_free(old self, self, id)
  }

  // The run's own child is replaced at once if it had a branch. Once the search is confirmed, any
  // other that's staying is replaced after a wait of at most a minute.
  claim if buried.machine is :home and (old @ledger.assigned).has(id) {
    @workers[id].stage is :vacant
  } else if buried.presence is :staying and @is_confirmed and not @is_stopping {
    result?.pause is some(:lasting(wait))
      and 1s <= wait <= 1m
      and @workers[id].stage == :waiting(now + wait)
  }

  @workers[id].stage = :vacant
  branch = recover_branch(edit @ledger, id, @workers[id], @policy.branch_attempts)
  if @is_done_naming(id) { return none }
  Loss { branch, pause: @arrange_restart(id, had_branch: branch is not none, now) }
}

// Puts a dead child's branch back among the waiting ones. Returns none if it had none.
fn recover_branch(
  edit ledger: Ledger,
  id: WorkerId,
  worker: Worker,
  branch_attempts: Positive,
) -> BranchFate? {
  held = try ledger.assigned.get(id)
  prefix = copy held.prefix

  // Whatever stopped the guest may have killed the child, so its branch isn't to blame.
  if worker.presence is :leaving {
    ledger.recover(id)
    return :retry(prefix)
  }

  is_last = held.deaths_on(worker.machine) >= branch_attempts - 1
  ledger.recover(id, died_on: worker.machine)
  if is_last { :last_attempt(prefix) } else { :retry(prefix) }
}

// Decides when a worker whose child has died may start another. Returns none if it needn't pause.
fn Coordinator.arrange_restart(
  edit self,
  id: WorkerId,
  had_branch: Bool,
  now: MonotonicTime,
) -> Pause? {
  proved require @workers.get(id)?.stage is some(:vacant)

  if @workers[id].presence is :leaving { return none }
  @workers[id].count_death(had_branch, @policy.worker_attempts)
  pause = try @pause_after_death(@workers[id], had_branch)
  @workers[id].begin_pause(pause, now)
  pause
}

fn Coordinator.pause_after_death(self, worker: Worker, had_branch: Bool) -> Pause? {
  // There are no waits before the search has its name, so a mistyped command fails at once.
  if not @is_confirmed {
    return if worker.attempts_used >= @policy.worker_attempts { :until_named } else { none }
  }

  if @is_stopping or (had_branch and worker.machine is :home) { return none }
  :lasting(worker.next_wait)
}

// Returns none while the run should go on.
pub fn Coordinator.ending(self) -> Ending? {
  claim (result == :final) == (@is_confirmed and @ledger.is_final())

  // A run never ends with work in hand, and never gives up on a branch that a worker could take.
  claim result is none or @ledger.assigned.is_empty()
  claim if result is not none and not @is_stopping {
    @ledger.waiting.is_empty() or result is some(:stuck | :no_workers)
  }

  // It's stuck just when some machine is there, and each has used up every branch that's left.
  claim (result == :stuck)
    == (@is_confirmed
      and not @is_stopping
      and @ledger.assigned.is_empty()
      and not @ledger.waiting.is_empty()
      and (any worker in @workers { worker.presence is :staying })
      and every worker in @workers {
        worker.presence is not :staying
          or has_used_up(worker, @ledger.waiting.items(), @policy.branch_attempts)
      })

  claim if result == :no_workers {
    every id, worker in @workers {
      (worker.machine is not :home or worker.attempts_used >= @policy.worker_attempts)
        and not @is_trusted(id)
    }
  }

  // A listening run waits for guests once its search is confirmed, and not before.
  claim if @policy.is_listening and @is_confirmed { result != :no_workers }
  claim if not @is_confirmed and result is none {
    any worker in @workers {
      (worker.machine is :home and worker.attempts_used < @policy.worker_attempts)
        or worker.stage is :condemned
    }
  }

  // Waiting workers don't hold up a run that's stopped, or that has nothing more to search.
  claim if @ledger.assigned.is_empty()
      and (@is_stopping or (@is_confirmed and @ledger.waiting.is_empty())) {
    result is not none
  }

  if not @ledger.assigned.is_empty() { return none }
  if @is_confirmed and @ledger.is_final() { return :final }
  if @is_stopping { return :stopped }
  if @is_confirmed and @is_stuck() { return :stuck }
  may_get_guests = @policy.is_listening and @is_confirmed
  if not may_get_guests and @workers.all(worker => worker.is_spent(@policy.worker_attempts)) {
    return :no_workers
  }

  none
}

fn Coordinator.is_stuck(self) -> Bool {
  @workers.any(worker => worker.is_staying()) and not @workers.any(worker => {
    worker.is_staying() and @ledger.waiting.has_work_for(worker.machine, @policy.branch_attempts)
  })
}
