// Reads the machine's processes from /proc.
import io
import ./process { Process }

pub type Snapshot {
  pub readonly processes: Map<Int, Process> = Map(),
  pub readonly unreadable: Int = 0,  // how many this user wasn't allowed to read
}
  claim every pid, found in @processes { found.id.pid == pid }

pub fn Snapshot.new() -> Snapshot { Snapshot {} }

pub fn Snapshot.add(edit self, take found: Process) { @processes[found.id.pid] = found }

pub data BadStat { pid: Int }

BadStat is Shown {
  fn text(self) -> LogLine { "/proc/{@pid}/stat isn't in the format that Linux uses" }
}

// Returns none if the process or thread is gone.
fn read_stat(pid: Int, path: Path) -> Process? {
  stat = {
    // If the process goes between the open and the read, the error is ESRCH, which comes as :other.
    // A second try tells that from a real failure, since it finds the file missing.
    io.read(path) catch io.Error { reason: :other, .. } { io.read(path) }
  } catch io.Error { reason: :missing, .. } {
    return none
  }

  process.parse_stat(stat) else fail BadStat { pid }
}

// A file's fields aren't all from one moment. So while another thread starts, or replaces the main
// one by an exec, a process can seem to be ending. That's believed once two reads agree.
fn read_main_thread(pid: Int) -> Process? {
  path: Path = "/proc/{pid}/stat"
  var found = try read_stat(pid, path)
  while found.seems_to_be_ending() {
    again = try read_stat(pid, path)
    if again == found { break }
    found = again
  }

  if found.is_being_removed() { none } else { found }
}

// Once all of a process's threads have begun to exit, its zombies can be handed on. The last thread
// may then spend a long time freeing memory, while the process looks like one that has only lost
// its main thread.
fn read_process(pid: Int) -> Process? {
  var found = try read_main_thread(pid)
  while found.is_exiting and found.threads > 1 {
    match survey_threads(pid) {
      :all_exiting => break
      :one_running => found.is_exiting = false
      :changing => {
        // If there are no fewer than before, then one was started, and it took a running one.
        later = try read_main_thread(pid)
        found = Process { ..later, is_exiting: later.is_exiting and later.threads < found.threads }
      }
    }
  }

  found
}

type Survey = all_exiting | one_running | changing

// A list of threads may be cut short if one goes meanwhile, so it's checked against the kernel's
// count. Those that were exiting both before and after the count have to make up all of it.
fn survey_threads(pid: Int) -> Survey {
  listed = list_threads(pid)
  if listed.any(thread => is_thread_exiting(pid, thread) == false) { return :one_running }

  counted = read_main_thread(pid) else return :changing
  exiting = listed.count(thread => is_thread_exiting(pid, thread) == true)
  if counted.is_exiting and exiting >= counted.threads { :all_exiting } else { :changing }
}

fn list_threads(pid: Int) -> List<Text> {
  path: Path = "/proc/{pid}/task"
  {
    io.list_names(path) catch io.Error { reason: :other, .. } { io.list_names(path) }
  } catch io.Error { reason: :missing, .. } {
    []
  }
}

// Returns none if the thread is gone.
fn is_thread_exiting(pid: Int, thread: Str) -> Bool? {
  found = try read_stat(pid, "/proc/{pid}/task/{thread}/stat")
  if found.threads == 0 { none } else { found.is_exiting }
}

fn Snapshot.read(edit self, pid: Int) {
  found = read_process(pid) catch io.Error { reason: :denied, .. } {
    @unreadable += 1
    return
  }

  if found is some(present) { @add(present) }
}

// `earlier_parents` are those that had zombies at the previous look.
pub fn take_snapshot(earlier_parents: [Int] = []) -> Snapshot {
  var snapshot = Snapshot.new()
  for name in io.list_names("/proc") {
    if name.parse_digits(10) is some(pid) { snapshot.read(pid) }
  }

  var parents = Set.of(earlier_parents)
  for _, found in snapshot.processes {
    if found.is_finished() { parents.add(found.parent_pid) }
  }

  snapshot.read_again(parents.keys())
  snapshot
}

// A scan takes time. If a parent exits just after it's read, its zombies vanish from the rest of
// the scan as though it had collected them, and the zombies of a process that gets its ID seem to
// be its own. Reading the parents again afterward shows that it exited.
fn Snapshot.read_again(edit self, pids: [Int]) {
  for pid in pids {
    if @processes.swap_remove(pid) is not none { @read(pid) }
  }
}
