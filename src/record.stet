// Saves what the next run has to know, since the planner's own computer may well go down in the
// same outage.
import cores
import io
import json { Json }
import tasks
import time
import unix
import ./closet { Closet, Figure, Figures }
import ./handover { Grace, Handover }
import ./logbook { log }

data Saved {
  stopped: List<Text>,
  in_doubt: List<Text> = [],
  saw_outage: Bool = false,
  graces: SavedGraces? = none,
  figures: Figures = Map(),
}

// These times count from one boot of the computer, so setting its clock doesn't move them.
data SavedGraces { boot_id: Text, ends: List<SavedEnd> }
data SavedEnd { machine: Text, since_boot: time.Seconds }

Saved is Json {
  is_saved = true
  omits_defaults = true
}

pub type Record {
  file: Path,
  boot_id: Text?,
  pub readonly handover: Handover,  // as the last run left it, with times that count from now
  _lock: io.Lock,
}

pub data Unusable { reason: Text }

// Takes the folder for this process alone, and reads what the last one left there.
pub fn Record.open(folder: Path) -> Record {
  io.make_folders(folder)
  lock = lock_folder(folder)
  boot_id = read_boot_id()
  handover = load(folder).handover(boot_id).shifted(-since_boot())
  Record { file: state_file(folder), boot_id, handover, _lock: lock }
}

// This needs no lock, since a save replaces the whole file at once.
pub fn read_figures(folder: Path) -> Figures {
  if io.stat(folder) is none {
    fail Unusable { reason: "there's no folder {folder.display()}" }
  }

  load(folder).figures
}

// Replaces or drops one battery's figure, unless `watch` is using the folder.
pub fn set_figure(folder: Path, battery: Str, figure: Figure?) {
  claim never uses files except [files.read, lock_folder, store]
  claim if succeeds { store returned _ }

  // What's written differs from what was last read in just that figure.
  claim before store(_, saved) {
    lock_folder returned _
      and last load returned was
      and identical(saved, Saved { ..was, figures: saved.figures })
      and every name: Text {
        saved.figures.get(name) == if name == battery { figure } else { was.figures.get(name) }
      }
  }

  _ = read_figures(folder)  // A folder that's refused isn't even given a lock file.
  _lock = lock_folder(folder)

  // This doesn't go through a Handover, which would move the grace periods, or drop them.
  var saved = load(folder)
  match figure {
    some(measured) => saved.figures[battery] = measured
    none => saved.figures.retain((name, _) => name != battery)
  }

  // Even if nothing has changed, since an earlier try may not have reached the disk.
  store(folder, saved)
}

fn lock_folder(folder: Path) -> io.Lock {
  io.lock("{folder}/lock", 0s) catch io.Error { reason: :busy, .. } {
    fail Unusable { reason: "another powercut is using {folder.display()}" }
  }
}

fn state_file(folder: Path) -> Path { "{folder}/stopped.json" }

fn load(folder: Path) -> Saved {
  file = state_file(folder)
  contents = io.read(file) catch io.Error { reason: :missing, .. } { return Saved { stopped: [] } }
  json.decode<Saved>(contents) catch e {
    fail Unusable { reason: "{file.display()} is damaged: {e}" }
  }
}

fn store(folder: Path, saved: Saved) { io.save(state_file(folder), json.encode(saved)) }

// Linux makes a new one at each boot. Without it, any restart may have been a reboot.
fn read_boot_id() -> Text? {
  id = io.read_text("/proc/sys/kernel/random/boot_id") catch _ { return none }
  copy id.trim()
}

fn since_boot() -> Duration { Process.read_clock(:since_boot) / 1000 * 1us }

fn Saved.handover(self, boot_id: Text?) -> Handover {
  graces: List<Grace> = match @graces {
    some(saved) if saved.boot_id == boot_id =>
      saved.ends.map(end => Grace { machine: end.machine, ends_at: end.since_boot })
    else => []
  }

  Handover {
    stopped: @stopped,
    in_doubt: @in_doubt,
    saw_outage: @saw_outage,
    graces,
    figures: @figures,
  }
}

fn Saved.of(handover: Handover, boot_id: Text?) -> Saved {
  Handover { stopped, in_doubt, saw_outage, graces, figures } = handover
  var saved = Saved { stopped, in_doubt, saw_outage, figures }
  if boot_id is some(id) and not graces.is_empty() {
    ends = graces.map(grace => SavedEnd { machine: grace.machine, since_boot: grace.ends_at })
    saved.graces = SavedGraces { boot_id: id, ends }
  }

  saved
}

const changed = tasks.Notify.new()

// What passes between `update` and the task that does the saving.
type Requests { latest: Handover? = none, is_saving: Bool = false, is_slow: Bool = false }

shared port Saves = Requests { ask, has_request, begin, finish, is_worth_a_wait, note_slow }

default Saves = Requests {}

fn Requests.ask(edit self, take handover: Handover) {
  @latest = handover
  @is_saving = true
  changed.wake_all()
}

fn Requests.has_request(self) -> Bool { @latest is not none }

fn Requests.begin(edit self) -> Handover? { @latest.take() }

fn Requests.finish(edit self, was_slow: Bool) {
  @is_saving = @has_request()
  @is_slow = was_slow
  changed.wake_all()
}

fn Requests.is_worth_a_wait(self) -> Bool { @is_saving and not @is_slow }

fn Requests.note_slow(edit self) { @is_slow = true }

// So that a slow disk takes little of the margin, this is the longest that a save is waited for.
fn patience(closet: Closet) -> Duration { min(closet.poll_interval, 1s) }

// Has `keep_saving` save this. Its times are by the run's own clock, which now shows `now`.
pub fn update(handover: Handover, now: Duration) { Saves.ask(handover.shifted(since_boot() - now)) }

// Waits for the latest update to be saved, but only briefly. After a slow save, it doesn't wait at
// all until one has been quick, or the delays would add up along a chain of needs.
pub fn wait_for_save(closet: Closet) {
  is_in_time = changed.wait_until(patience(closet), () => not Saves.is_worth_a_wait())
  if not is_in_time and not tasks.is_canceled() {
    Saves.note_slow()
    log("the disk is slow, so commands won't wait until the stopped machines are saved")
  }
}

// Saves each update, and tries again if that fails. Once it's canceled, it makes one last try.
pub fn Record.keep_saving(self, closet: Closet) {
  var unsaved: Handover? = none, is_last = false
  while not is_last {
    was_failing = unsaved is not none
    pause = if was_failing { closet.poll_interval } else { forever }
    _ = changed.wait_until(pause, () => Saves.has_request())
    is_last = tasks.is_canceled()
    handover = Saves.begin() else copy unsaved else continue
    unsaved = none
    began = Clock.monotonic()
    @save(handover) catch e {
      if not was_failing { log("can't save which machines are stopped: {e}") }
      unsaved = handover
    }

    Saves.finish(Clock.monotonic() - began >= patience(closet))
  }
}

// Other threads make the calls, since one that hung here would hold up every task.
fn Record.save(self, handover: Handover) {
  contents = json.encode(Saved.of(handover, @boot_id))
  tasks.uncanceled(forever, () => cores.without_blocking(() => io.save(@file, contents)))
}
