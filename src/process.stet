// What the kernel says about one process, and the rule for what counts as a zombie.

// Linux reuses process IDs, so it takes the start time too to name one process.
pub data Identity { pid: Int, started: Int }

pub data Process {
  id: Identity,
  name: Text,
  parent_pid: Int,
  state: u8,     // The letter that ps shows. It describes the main thread alone.
  threads: Int,  // This includes a main thread that has ended.
  // It will run no more of its own code, though the kernel may take a while to finish with it.
  is_exiting: Bool = false,
}

// A process that has finished and that its parent could collect.
pub type Zombie { pub readonly process: Process }
  claim @process.state == 'Z'
  // A process that still has another thread is never a Zombie, whatever its main thread did.
  claim @process.threads <= 1

pub fn Process.is_finished(self) -> Bool { @state == 'Z' and @threads == 1 }

// Only a process that's running can collect a child.
pub fn Process.is_running(self) -> Bool { not @is_finished() and not @is_exiting }

// A child only names its parent's process ID, which may have been reused by the time that the
// parent is read. But no process is older than its parent, even one that has adopted it.
pub fn Process.is_child_of(self, parent: Identity) -> Bool {
  @parent_pid == parent.pid and @id.started >= parent.started
}

pub fn Process.as_zombie(self) -> Zombie? {
  claim (result is not none) == (@state == 'Z' and @threads == 1)
  claim if result is some(zombie) { zombie.process == self }

  if @is_finished() { Zombie { process: self } } else { none }
}

// For a moment after a process is collected, its file can still be read. It then has no parent.
pub fn Process.is_being_removed(self) -> Bool { @state == 'X' or @threads == 0 }

// It's going or has gone, by a file that shows no other thread that could carry on.
pub fn Process.seems_to_be_ending(self) -> Bool {
  @is_being_removed() or @is_exiting and @threads == 1 and not @is_finished()
}

const exiting_flag = 0x4  // The kernel calls it PF_EXITING.

// Reads the contents of /proc/PID/stat, whose fields are described in proc(5). Such a file only
// says whether one thread `is_exiting`.
pub fn parse_stat(stat: [u8]) -> Process? {
  // A process chooses its own name, which may hold parentheses, spaces and line breaks.
  (pid, after_pid) = stat.cut_bytes(" (")
  (name, after_name) = (try after_pid).cut_last(')')

  var fields = List<[u8]>()
  for field in (try after_name).words() { fields.push(field) }

  // proc(5) numbers the fields from 1, and the name is the second.
  first_field = 3
  [state] = try fields.get(3 - first_field) else return none
  parent_pid = try fields.get(4 - first_field)
  flags = try fields.get(9 - first_field)
  threads = try fields.get(20 - first_field)
  started = try fields.get(22 - first_field)

  Process {
    id: Identity { pid: try pid.to_int(), started: try started.to_int() },
    name: name.utf8_lossy(),
    parent_pid: try parent_pid.to_int(),
    state,
    threads: try threads.to_int(),
    is_exiting: ((try flags.to_int()) & exiting_flag) != 0,
  }
}
