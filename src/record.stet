// Remembers which machines are owed a start, since the planner's own computer may well go down in
// the same outage.
import io
import json { Json }

data Saved { stopped: List<Text> }

Saved is Json { is_saved = true }

pub type Record {
  file: Path,
  pub readonly stopped: List<Text>,
  pub readonly is_in_doubt: Bool = false,
  _lock: io.Lock,
}

pub data Unusable { reason: Text }

// Takes the folder for this process alone, and reads what the last one left there.
pub fn Record.open(folder: Path) -> Record {
  io.make_folders(folder)
  lock = io.lock("{folder}/lock", 0s) catch io.Error { reason: :busy, .. } {
    fail Unusable { reason: "another powercut is using {folder.display()}" }
  }

  file: Path = "{folder}/stopped.json"
  contents = io.read(file) catch io.Error { reason: :missing, .. } {
    return Record { file, stopped: [], _lock: lock }
  }

  saved = json.decode<Saved>(contents) catch e {
    fail Unusable { reason: "{file.display()} is damaged: {e}" }
  }

  Record { file, stopped: saved.stopped, _lock: lock }
}

// Saves the names, unless they're what's saved already.
pub fn Record.update(edit self, take stopped: List<Text>) {
  if stopped == @stopped and not @is_in_doubt { return }

  // A save that fails may have left either list on the disk.
  @is_in_doubt = true
  io.save(@file, json.encode(Saved { stopped }))
  @stopped = stopped
  @is_in_doubt = false
}
