// Made-up processes, for the tests of several modules.
import ./process { Identity, Process }
import ./procfs { Snapshot }
import ./watch { Scope, Watch }

pub fn running(pid: Int, parent_pid: Int, name: Str = "server") -> Process {
  Process { id: Identity { pid, started: 500 }, name, parent_pid, state: 'S', threads: 1 }
}

pub fn dead(pid: Int, parent_pid: Int) -> Process {
  Process { ..running(pid, parent_pid, "job"), state: 'Z' }
}

// Its main thread has ended, and another is still running.
pub fn headless(pid: Int, parent_pid: Int) -> Process {
  Process { ..dead(pid, parent_pid), threads: 2 }
}

// What the kernel would put in /proc/PID/stat.
pub fn stat_line(of: Process) -> Text {
  "{of.id.pid} ({of.name}) {Char(of.state)} {of.parent_pid} 7 7 0 -1 4227148 20 0 0 0 0 0 0 0 20 0 "
    + "{of.threads} 0 {of.id.started} 0 0 18446744073709551615 0 0 0\n"
}

pub fn snapshot_of(processes: [Process]) -> Snapshot {
  Snapshot { processes: Map.of(processes, found => (found.id.pid, found)) }
}

// Watches a machine that has these processes at looks 100 ms apart.
pub fn watch_of(looks: [List<Process>], scope: Scope = :whole_machine) -> Watch {
  var result = Watch.new(scope)
  for look, processes in looks { result.observe(100ms * look, snapshot_of(processes)) }
  result
}
