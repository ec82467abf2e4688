// The folder that holds one search's resume file.
import file_details
import io
import system
import ./resume { Snapshot }

// Whichever folder is at a path.
pub data StateFolder { path: Path }

fn StateFolder.file(self) -> Path { "{@path}/resume.jsonl" }

fn StateFolder.port_file(self) -> Path { "{@path}/port" }

// Makes the folder if it's new.
pub fn StateFolder.create(self) { io.make_folders(@path) }

// Returns none if nothing has been saved yet.
pub fn StateFolder.load(self) -> Snapshot? {
  claim if succeeds {
    if result is some(saved) {
      any io.read(from, _) returned contents {
        from == @file() and Snapshot.decode(contents) == saved
      }
    } else {
      io.read failed io.Error { reason: :missing, .. }
    }
  }

  contents = io.read(@file()) catch io.Error { reason: :missing, .. } { return none }
  Snapshot.decode(contents)
}

// Keeps out any other run or redo. The system releases the lock however this process ends.
pub fn StateFolder.lock(self) -> LockedFolder {
  claim if succeeds {
    any io.Folder.lock(locked, _, _) returned _ { identical(locked, result.opened) }
  }

  opened = io.Folder.open_to_edit(@path)
  resume_file = @follow_link(opened, "resume.jsonl", @file())
  lock = opened.lock(0s)
  LockedFolder { origin: self, opened, lock, resume_file }
}

// A file may be a link to another in the folder, and an open folder doesn't follow links itself.
fn StateFolder.follow_link(self, opened: io.Folder, name: Str, file: Path) -> Text {
  if opened.stat(name)?.kind != :link { return name }
  target = io.real_path(file) catch io.Error { reason: :missing, .. } {
    system.decode_file_name(file_details.link_target_in(opened, name))
  }

  target.trim_prefix("{io.real_path(@path)}/")
}

// One folder, wherever it's moved to. Only this can save, so a save and its lock can't part ways.
pub type LockedFolder { origin: StateFolder, opened: io.Folder, lock: io.Lock, resume_file: Text }

pub fn LockedFolder.save_port(self, port: u16) {
  claim before io.Folder.save(path: to) {
    last StateFolder.follow_link(name: "port") returned found and to == found
  }

  claim never uses files except [files.read, io.Folder.save]

  @opened.save(@origin.follow_link(@opened, "port", @origin.port_file()), "{port}\n")
}

// Returns none if nothing has been saved yet.
pub fn LockedFolder.load(self) -> Snapshot? {
  claim if succeeds {
    if result is some(saved) {
      any io.Folder.read(within, from, _) returned contents {
        identical(within, @opened) and from == @resume_file and Snapshot.decode(contents) == saved
      }
    } else {
      io.Folder.read failed io.Error { reason: :missing, .. }
    }
  }

  contents = @opened.read(@resume_file) catch io.Error { reason: :missing, .. } { return none }
  Snapshot.decode(contents)
}

pub fn LockedFolder.save(self, snapshot: Snapshot) {
  claim if succeeds {
    any io.Folder.save(within, to, contents, _, _) returned _ {
      identical(within, @opened) and to == @resume_file and contents == snapshot.encode()
    }
  }

  @opened.save(@resume_file, snapshot.encode())
}

// Locks the folder that has taken this one's name, unless it's in use or has a saved search.
pub fn LockedFolder.lock_successor(self) -> LockedFolder {
  claim if succeeds {
    any io.Folder.exists(within, file) returned false {
      identical(within, result.opened) and file == result.resume_file
    }
  }

  claim before io.Folder.exists(within, _) {
    any StateFolder.lock returned held { identical(within, held.opened) }
  }

  // Look first too, since holding another search's lock for even a moment could turn its run away.
  taken = io.error(@origin.file(), :exists)
  if io.exists(@origin.file()) { fail taken }
  successor = @origin.lock()
  if successor.opened.exists(successor.resume_file) { fail taken }
  successor
}
