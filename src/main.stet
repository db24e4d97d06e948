// uncollected [PID...] [--for DURATION] [--every DURATION] [--brief | --history]
//             [--leak-after DURATION] [--fail-on-leak]
//
// Looks at /proc again and again, and then reports on each parent that had zombies.
import cli
import io
import sockets
import ./findings { Overview }
import ./procfs { Snapshot }
import ./report
import ./watch { Scope, Watch }

// The watcher only looks: it writes no file, and starts, signals or collects no process.
claim never uses files except [files.read]
claim never uses programs

// Watches zombie processes come and go, and reports how each parent collects them.
// It watches each PID and its descendants, or with no PID, the whole machine.
data Options {
  pids: List<Pid>,
  length: Length?,           // how long to watch, such as 30s; otherwise until Ctrl-C
  interval: Length = 100ms,  // the time between looks
  brief: Bool,               // give each parent just one line; can't be used with --history
  history: Bool,             // list when each child was first seen dead, and when it went
  leak_after: Length?,       // call a child leaked if it's left for longer than this
  fail_on_leak: Bool,        // exit with 1 if anything leaked
} where not (brief and history), "--brief can't be used with --history"

Options is cli.Cli {
  pids as "PID"
  length as "--for DURATION"
  interval as "--every DURATION"
  leak_after as "--leak-after DURATION"
}

fn Options.detail(self) -> report.Detail {
  if @brief { return :brief }
  if @history { :with_history } else { :full }
}

type Pid = Int where it > 0, "must be a process ID"
type Length = Duration where it > 0s, "must be more than 0s"

type NotRunning { pid: Int }

NotRunning is Shown {
  fn text(self) -> LogLine { "can't see a running process with ID {@pid}" }
}

fn scope_of(pids: [Pid], snapshot: Snapshot) -> Scope {
  if pids.is_empty() { return :whole_machine }
  :trees(pids.map(pid => {
    found = snapshot.processes.get(pid) else fail NotRunning { pid }
    if not found.is_running() { fail NotRunning { pid } }
    found.id
  }))
}

// Looks until the time is up, a signal arrives or the named processes have all exited.
fn keep_watch(options: Options, signals: sockets.SignalQueue) -> Watch {
  // Only a signal, or the exit of the named processes, makes a watch shorter than --for.
  claim if succeeds and options.length is some(length) {
    (result.times.last() is some(end) and end >= length)
      or sockets.SignalQueue.next returned some(_)
      or Watch.has_lost_its_roots returned true
  }

  began = Clock.monotonic()
  var at = 0s, snapshot = procfs.take_snapshot()
  var watched = Watch.new(scope_of(options.pids, snapshot))
  if options.length is none { io.print_error("Watching. Press Ctrl-C for the report.") }

  loop {
    watched.observe(at, snapshot)
    if watched.has_lost_its_roots(snapshot) { break }
    if options.length is some(length) and at >= length { break }

    // The pause is whole, however long the look took. Two reads of a child that were close together
    // would make a prompt parent seem slow.
    if signals.next(wait: options.interval) is not none { break }

    at = Clock.monotonic() - began
    snapshot = procfs.take_snapshot(watched.pids_with_zombies())
  }

  watched
}

fn overview_for(watched: Watch, options: Options) -> Overview {
  findings.overview_of(watched, options.leak_after)
}

fn status_after_report(overview: Overview, options: Options) -> u8 {
  if options.fail_on_leak and overview.total.children > 0 { 1 } else { 0 }
}

pub proof fn brief_keeps_the_status(watched: Watch, options: Options) {
  spec full = Options { ..options, brief: false }
  claim status_after_report(overview_for(watched, options), options)
    == status_after_report(overview_for(watched, full), full)
}

fn main() -> u8 {
  options = cli.read<Options>("uncollected") catch e { return cli.report(e) }
  watched = sockets.receive_signals(
    [:int, :term],
    signals => keep_watch(options, signals),
  ) catch e {
    return io.report(2, "uncollected: {e}")
  }

  overview = overview_for(watched, options)
  io.write_stdout(report.render(overview, options.detail())) catch e {
    return io.report(3, "uncollected: the report was lost: {e}")
  }

  status_after_report(overview, options)
}
