// The children of a simulated parent, and what a look at them finds.
import ./process { Identity, Process }
import ./samples { dead, running }

pub const usual_parent = 10

// It's running from `started`, a zombie from `died`, and no longer there from `collected`, which is
// none if that never happens. parents.tests counts time in milliseconds, and histories.tests in
// looks.
pub data Child { started: Int, died: Int, collected: Int? = none, command: Text = "job" }

pub fn Child.is_gone_by(self, now: Int) -> Bool { @collected is some(time) and time <= now }

pub fn Child.is_there_at(self, now: Int) -> Bool { @started <= now and not @is_gone_by(now) }

pub fn Child.is_zombie_at(self, now: Int) -> Bool { @died <= now and not @is_gone_by(now) }

// The children have the process IDs after their parent's, in order.
pub fn processes_at(children: [Child], now: Int, parent: Int = usual_parent) -> List<Process> {
  var processes: List<Process> = [running(parent, 1)]
  for index, child in children {
    if not child.is_there_at(now) { continue }
    pid = parent + 1 + index
    name = child.command
    processes.push(
      if now < child.died { running(pid, parent, name) } else { dead(pid, parent, name) }
    )
  }

  processes
}

// Returns where a process was among the children that `processes_at` was given.
pub fn index_of(child: Identity) -> Int { child.pid - usual_parent - 1 }
