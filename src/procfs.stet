// Reads the machine's processes from /proc.
import io
import ./process { Process }

pub data Snapshot {
  processes: Map<Int, Process> = Map(),  // by process ID
  unreadable: Int = 0,                   // how many this user wasn't allowed to read
}

pub data BadStat { pid: Int }

BadStat is Shown {
  fn text(self) -> LogLine { "/proc/{@pid}/stat isn't in the format that Linux uses" }
}

// Returns none if the process is gone.
fn read_process(pid: Int) -> Process? {
  path: Path = "/proc/{pid}/stat"
  stat = {
    // If the process goes between the open and the read, the error is ESRCH, which comes as :other.
    // A second try tells that from a real failure, since it finds the file missing.
    io.read(path) catch io.Error { reason: :other, .. } { io.read(path) }
  } catch io.Error { reason: :missing, .. } {
    return none
  }

  found = process.parse_stat(stat) else fail BadStat { pid }
  if found.is_being_removed() { none } else { found }
}

fn Snapshot.read(edit self, pid: Int) {
  found = read_process(pid) catch io.Error { reason: :denied, .. } {
    @unreadable += 1
    return
  }

  if found is some(present) { @processes[pid] = present }
}

pub fn take_snapshot() -> Snapshot {
  var snapshot = Snapshot {}
  for name in io.list_names("/proc") {
    if name.parse_digits(10) is some(pid) { snapshot.read(pid) }
  }

  snapshot
}

// A scan takes time. If a parent exits just after it's read, its zombies vanish from the rest of
// the scan as though it had collected them. Reading the parents again afterward shows that it
// exited.
pub fn Snapshot.read_again(edit self, pids: [Int]) {
  for pid in pids {
    if @processes.swap_remove(pid) is not none { @read(pid) }
  }
}
