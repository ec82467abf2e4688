// The folder that holds one search's resume file.
import file_details
import io
import system
import ./resume { Snapshot }

// Whichever folder is at a path.
pub data StateFolder { path: Path }

// A name that's interpolated into a path counts as data, and gets other rules for links.
fn StateFolder.resume_path(self) -> Path { "{@path}/resume.jsonl" }

fn StateFolder.port_path(self) -> Path { "{@path}/port" }

// Returns none if nothing has been saved yet.
fn load_by(read_file: fn() -> List<u8> fails io.Error) -> Snapshot? {
  contents = read_file() catch io.Error { reason: :missing, .. } { return none }
  Snapshot.decode(contents)
}

// Makes the folder if it's new.
pub fn StateFolder.create(self) { io.make_folders(@path) }

pub fn StateFolder.load(self) -> Snapshot? {
  claim if succeeds {
    if result is some(saved) {
      any io.read(from, _) returned contents {
        from == @resume_path() and Snapshot.decode(contents) == saved
      }
    } else {
      io.read failed io.Error { reason: :missing, .. }
    }
  }

  load_by(() => io.read(@resume_path()))
}

// Keeps out any other run or redo. The system releases the lock however this process ends.
pub fn StateFolder.lock(self) -> LockedFolder {
  claim if succeeds {
    any io.Folder.lock(locked, _, _) returned _ { identical(locked, result.opened) }
  }

  opened = io.Folder.open_to_edit(@path)
  resume_file = @follow_link(opened, @resume_path())
  lock = opened.lock(0s)
  LockedFolder { origin: self, opened, lock, resume_file }
}

// Returns the name by which the open folder reaches one of its files. That may be a link to another
// in the folder, and an open folder doesn't follow links itself.
fn StateFolder.follow_link(self, opened: io.Folder, file: Path) -> Text {
  name = system.decode_file_name((file.name() else panic("a file has a name")).bytes)
  if opened.stat(name)?.kind != :link { return name }
  target = io.real_path(file) catch io.Error { reason: :missing, .. } {
    system.decode_file_name(file_details.link_target_in(opened, name))
  }

  target.trim_prefix("{io.real_path(@path)}/")
}

// One folder, wherever it's moved to. Only this can save, so a save and its lock can't part ways.
pub type LockedFolder {
  // Where it was when it was locked. This is only for following links and finding a successor.
  origin: StateFolder,
  opened: io.Folder,
  lock: io.Lock,
  resume_file: Text,
}

pub fn LockedFolder.save_port(self, port: u16) {
  claim before io.Folder.save(path: to) {
    last StateFolder.follow_link(file: wanted) returned found
      and wanted == @origin.port_path()
      and to == found
  }

  claim never uses files except [files.read, io.Folder.save]

  @opened.save(@origin.follow_link(@opened, @origin.port_path()), "{port}\n")
}

pub fn LockedFolder.load(self) -> Snapshot? {
  claim if succeeds {
    if result is some(saved) {
      any io.Folder.read(within, from, _) returned contents {
        identical(within, @opened) and from == @resume_file and Snapshot.decode(contents) == saved
      }
    } else {
      io.Folder.read failed io.Error { reason: :missing, .. }
    }
  }

  load_by(() => @opened.read(@resume_file))
}

pub fn LockedFolder.save(self, snapshot: Snapshot) {
  claim if succeeds {
    any io.Folder.save(within, to, contents, _, _) returned _ {
      identical(within, @opened) and to == @resume_file and contents == snapshot.encode()
    }
  }

  @opened.save(@resume_file, snapshot.encode())
}

// Locks the folder that has taken this one's name, unless it's in use or has a saved search.
pub fn LockedFolder.lock_successor(self) -> LockedFolder {
  claim if succeeds {
    any io.Folder.exists(within, file) returned false {
      identical(within, result.opened) and file == result.resume_file
    }
  }

  claim before io.Folder.exists(within, _) {
    any StateFolder.lock returned held { identical(within, held.opened) }
  }

  // Look first too, since holding another search's lock for even a moment could turn its run away.
  taken = io.error(@origin.resume_path(), :exists)
  if io.exists(@origin.resume_path()) { fail taken }
  successor = @origin.lock()
  if successor.opened.exists(successor.resume_file) { fail taken }
  successor
}
