// The folder that holds one search's resume file.
import io
import ./resume { Snapshot }

pub data StateFolder { path: Path }

pub fn StateFolder.file(self) -> Path { "{@path}/resume.jsonl" }

fn StateFolder.port_file(self) -> Path { "{@path}/port" }

// Makes the folder if it's new.
pub fn StateFolder.create(self) { io.make_folders(@path) }

// Keeps out any other run or redo. The system releases the lock however this process ends.
pub fn StateFolder.lock(self) -> io.Lock { io.lock("{@path}/", 0s) }

pub fn StateFolder.save_port(self, port: u16) {
  claim before io.save(to, _, _) { to == @port_file() }
  claim never uses files except [io.save]

  io.save(@port_file(), "{port}\n")
}

// Returns none if nothing has been saved yet.
pub fn StateFolder.load(self) -> Snapshot? {
  claim if succeeds {
    if result is some(saved) {
      any io.read(from, _) returned contents {
        from == @file() and Snapshot.decode(contents) == saved
      }
    } else {
      io.read failed io.Error { reason: :missing, .. }
    }
  }

  contents = io.read(@file()) catch io.Error { reason: :missing, .. } { return none }
  Snapshot.decode(contents)
}

pub fn StateFolder.save(self, snapshot: Snapshot) {
  claim if succeeds {
    any io.save(to, contents, _) returned _ { to == @file() and contents == snapshot.encode() }
  }

  io.save(@file(), snapshot.encode())
}
