// Reads the machine's processes from /proc.
import io
import ./process { Process }

pub type Snapshot {
  pub readonly processes: Map<Int, Process> = Map(),
  pub readonly unreadable: Int = 0,  // how many this user wasn't allowed to read
}
  claim every pid, found in @processes { found.id.pid == pid }

pub fn Snapshot.new() -> Snapshot { Snapshot {} }

pub fn Snapshot.add(edit self, take found: Process) { @processes[found.id.pid] = found }

pub data BadStat { pid: Int }

BadStat is Shown {
  fn text(self) -> LogLine { "/proc/{@pid}/stat isn't in the format that Linux uses" }
}

// Returns none if the process or thread is gone.
fn read_stat(pid: Int, path: Path) -> Process? {
  stat = {
    // If the process goes between the open and the read, the error is ESRCH, which comes as :other.
    // A second try tells that from a real failure, since it finds the file missing.
    io.read(path) catch io.Error { reason: :other, .. } { io.read(path) }
  } catch io.Error { reason: :missing, .. } {
    return none
  }

  found = process.parse_stat(stat) else fail BadStat { pid }
  if found.is_being_removed() { none } else { found }
}

fn read_process(pid: Int) -> Process? {
  var found = try read_stat(pid, "/proc/{pid}/stat")
  if found.is_exiting and found.threads > 1 { found.is_exiting = not has_running_thread(pid) }
  found
}

// Once all of a process's threads have begun to exit, its zombies can be handed on. The last thread
// may then spend a long time freeing memory, while the process looks like one that has only lost
// its main thread.
fn has_running_thread(pid: Int) -> Bool {
  listed = list_threads(pid)
  if listed.any(thread => is_thread_running(pid, thread)) { return true }

  // Since they were listed, a thread may have started another, or replaced the main one by an exec.
  list_threads(pid).any(thread => not listed.has(thread) or is_thread_running(pid, thread))
}

fn list_threads(pid: Int) -> List<Text> {
  path: Path = "/proc/{pid}/task"
  {
    io.list_names(path) catch io.Error { reason: :other, .. } { io.list_names(path) }
  } catch io.Error { reason: :missing, .. } {
    []
  }
}

fn is_thread_running(pid: Int, thread: Str) -> Bool {
  read_stat(pid, "/proc/{pid}/task/{thread}/stat") is some(found) and not found.is_exiting
}

fn Snapshot.read(edit self, pid: Int) {
  found = read_process(pid) catch io.Error { reason: :denied, .. } {
    @unreadable += 1
    return
  }

  if found is some(present) { @add(present) }
}

// `earlier_parents` are those that had zombies at the previous look.
pub fn take_snapshot(earlier_parents: [Int] = []) -> Snapshot {
  var snapshot = Snapshot.new()
  for name in io.list_names("/proc") {
    if name.parse_digits(10) is some(pid) { snapshot.read(pid) }
  }

  var parents = Set.of(earlier_parents)
  for _, found in snapshot.processes {
    if found.is_finished() { parents.add(found.parent_pid) }
  }

  snapshot.read_again(parents.keys())
  snapshot
}

// A scan takes time. If a parent exits just after it's read, its zombies vanish from the rest of
// the scan as though it had collected them, and the zombies of a process that gets its ID seem to
// be its own. Reading the parents again afterward shows that it exited.
fn Snapshot.read_again(edit self, pids: [Int]) {
  for pid in pids {
    if @processes.swap_remove(pid) is not none { @read(pid) }
  }
}
