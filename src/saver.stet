// Keeps a run's resume file up to date.
import io
import tasks
import ./coordinator { Coordinator }
import ./resume { Snapshot }
import ./state_folder { LockedFolder }

const save_interval = 1s
const longest_save_pause = 1m

pub type Saver {
  folder: LockedFolder,
  command: List<Text>,
  due_at: MonotonicTime,
  last_saved: Snapshot? = none,
  is_failing: Bool = false,
}

pub fn Saver.new(take folder: LockedFolder, take command: List<Text>) -> Saver {
  Saver { folder, command, due_at: Clock.monotonic() }
}

pub fn Saver.put_off(edit self, until: MonotonicTime) { @due_at = max(@due_at, until) }

// A failure is only logged, since a full disk is no reason to throw away the work in hand.
pub fn Saver.save_if_due(edit self, search: Coordinator, meanwhile: fn()) {
  began = Clock.monotonic()
  if not search.is_confirmed or began < @due_at { return }

  var failure: io.Error? = none
  @save(search, meanwhile) catch e { failure = e }
  if failure is some(cause) {
    if not @is_failing {
      Log.line("tilesplit: can't save, but will keep trying: {cause}")
    }
  } else if @is_failing {
    Log.line("tilesplit: saving works again")
  }

  @is_failing = failure is not none
  ended = Clock.monotonic()
  @due_at = ended + pause_after_save(took: ended - began)
}

// Idle children wait during a save, so a huge tree gets only a tenth of the time. But a save may
// also be slow because the disk stalled or the run was suspended, which says nothing of the next.
fn pause_after_save(took: Duration) -> Duration {
  // However long a save took, the next one is never far off.
  claim result <= 1m

  min(max(save_interval - took, took * 9), longest_save_pause)
}

spec fn Saver.is_current(self, snapshot: Snapshot, search: Coordinator) -> Bool {
  search.is_confirmed
    and search.search_name is some(name)
    and snapshot == Snapshot.of(search.ledger, @command, name)
}

// Nothing is saved until a child has named the search, so a mistyped command leaves no file behind.
// `meanwhile` runs during each write, and has to go on until it's canceled.
pub fn Saver.save(edit self, search: Coordinator, meanwhile: fn()) {
  // What's written is the whole ledger, under the name that this run's children gave.
  claim before LockedFolder.save(to, snapshot) {
    (identical(to, old @folder)
        or any LockedFolder.lock_successor returned next { identical(to, next) })
      and (old self).is_current(snapshot, search)
  }

  // A save is only skipped if the last one that was tried succeeded, and wrote the same.
  claim if fails { @last_saved is none }
  claim if succeeds and search.is_confirmed {
    @last_saved is some(snapshot)
      and @is_current(snapshot, search)
      and (old @last_saved == snapshot or LockedFolder.save returned _)
  }

  if not search.is_confirmed { return }
  search_name = search.search_name else panic("a confirmed search has a name")
  snapshot = Snapshot.of(search.ledger, @command, search_name)
  if @last_saved == snapshot { return }
  @last_saved = none  // A save that fails may leave either version.
  write_alongside(meanwhile, @folder, snapshot) catch io.Error { reason: :missing, .. } {
    @folder = @folder.lock_successor()  // Ours was removed, but there may be a new one.
    write_alongside(meanwhile, @folder, snapshot)
  }

  @last_saved = snapshot
}

fn write_alongside(meanwhile: fn(), folder: LockedFolder, snapshot: Snapshot) {
  (_, failure) = tasks.race(meanwhile, () => {
    folder.save(snapshot) catch e { return some(e) }
    none
  })

  if failure is some(cause) { fail cause }
}
