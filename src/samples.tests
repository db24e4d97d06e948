// Made-up processes, for the tests of several modules.
import ./process { Identity, Process }
import ./procfs { Snapshot }
import ./watch { Scope, Watch }

pub const server = running(10, 1)

pub fn running(pid: Int, parent_pid: Int, name: Str = "server") -> Process {
  Process { id: Identity { pid, started: 500 }, name, parent_pid, state: 'S', threads: 1 }
}

pub fn dead(pid: Int, parent_pid: Int, name: Str = "job") -> Process {
  Process { ..running(pid, parent_pid, name), state: 'Z', is_exiting: true }
}

// Its main thread has ended, and another is still running.
pub fn headless(pid: Int, parent_pid: Int) -> Process {
  Process { ..dead(pid, parent_pid), threads: 2, is_exiting: false }
}

// It has been killed, and the last of its other threads is still freeing its memory.
pub fn exiting(pid: Int, parent_pid: Int) -> Process {
  Process { ..running(pid, parent_pid), state: 'Z', threads: 2, is_exiting: true }
}

// A later process that has been given the same process ID.
pub fn reborn(earlier: Process) -> Process {
  Process { ..earlier, id: Identity { pid: earlier.id.pid, started: 900 } }
}

// What the kernel would put in /proc/PID/stat.
pub fn stat_line(of: Process) -> Text {
  flags = if of.is_exiting or of.state == 'Z' { 4227148 } else { 4194368 }
  "{of.id.pid} ({of.name}) {Char(of.state)} {of.parent_pid} 7 7 0 -1 {flags} 20 0 0 0 0 0 0 0 20 0 "
    + "{of.threads} 0 {of.id.started} 0 0 18446744073709551615 0 0 0\n"
}

// The path and the contents of each of a process's stat files, with the process's own last.
pub fn stat_files(of: Process) -> List<(Text, Text)> {
  pid = of.id.pid
  var files: List<(Text, Text)> = [("/proc/{pid}/task/{pid}/stat", stat_line(of))]
  for other in 1..of.threads {
    thread = Process { ..of, id: Identity { ..of.id, pid: pid * 100 + other }, state: 'R' }
    files.push(("/proc/{pid}/task/{thread.id.pid}/stat", stat_line(thread)))
  }

  files + [("/proc/{pid}/stat", stat_line(of))]
}

pub fn snapshot_of(processes: [Process]) -> Snapshot {
  var snapshot = Snapshot.new()
  for found in processes { snapshot.add(found) }
  snapshot
}

// Watches a machine that has these processes at looks an interval apart.
pub fn watch_of(
  looks: [List<Process>],
  scope: Scope = :whole_machine,
  interval: Duration = 100ms,
) -> Watch {
  var result = Watch.new(scope)
  for look, processes in looks { result.observe(interval * look, snapshot_of(processes)) }
  result
}
