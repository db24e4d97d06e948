// Turns a series of snapshots into a history for each parent.
import ./pile { Look, Pile }
import ./process { Identity, Process, Zombie }
import ./procfs { Snapshot }

pub type Scope =
  | whole_machine
  | trees(roots: List<Identity>)  // These processes and their descendants.

// A process that has been seen with a zombie.
pub data Parent {
  id: Identity,
  name: Text,
  since: Look,  // Its pile was `pile.starting` at this look.
  until: Look,  // The latest look that found it running.
  has_exited: Bool = false,
  pile: Pile = Pile.new(),
  // When each child started and finished, from the parent's first zombie on. These include the
  // children that were collected too quickly to be seen dead.
  starts: List<Look> = [],
  finishes: List<Look> = [],
  running_children: Set<Identity> = Set(),
}

pub type Watch {
  pub readonly scope: Scope,
  pub readonly times: List<Duration> = [],  // When each look began, counted from the first.
  pub readonly hidden: Int = 0,  // The processes that the latest look couldn't read or place.
  watched: Map<Identity, Look> = Map(),  // When each process that's in scope was first seen.
  running: Map<Identity, Parent> = Map(),
  exited: List<Parent> = [],
}

pub fn Watch.new(take scope: Scope) -> Watch { Watch { scope } }

pub fn Watch.parents(self) -> List<Parent> { @running.values() + @exited }

pub fn Watch.pids_with_zombies(self) -> List<Int> {
  @running.filter_map((id, parent) => if parent.pile.waiting.is_empty() { none } else { id.pid })
}

// Returns true once every process that the user named has exited.
pub fn Watch.has_lost_its_roots(self, snapshot: Snapshot) -> Bool {
  @scope is :trees(roots) and not roots.any(root => is_running(snapshot, root))
}

pub fn Watch.observe(edit self, at: Duration, snapshot: Snapshot) {
  look = @times.size
  @times.push(at)
  just_exited = @close_exited_parents(snapshot)

  children = children_by_parent(snapshot)
  var watched = Map<Identity, Look>()
  for pid in @pids_in_scope(snapshot, children) {
    found = snapshot.processes[pid]
    first_seen = @watched.get(found.id) else look
    watched[found.id] = first_seen
    if found.is_running() and not just_exited.has(found.id) {
      @observe_parent(found, children.get(pid) else [], first_seen, look)
    }
  }

  @watched = watched
  @hidden = snapshot.unreadable
  if @scope is :whole_machine { @hidden += zombies_of_unseen_parents(snapshot) }
}

fn Watch.observe_parent(
  edit self,
  found: Process,
  children: [Process],
  first_seen: Look,
  look: Look,
) {
  zombies = zombies_among(children)
  if zombies.is_empty() and not @running.has(found.id) { return }

  new_children = children.filter(child => not @watched.has(child.id))
  running_children =
    Set.of(children.filter(child => not child.is_finished()).map(child => child.id))
  since = max(first_seen - 1, 0)
  edit parent =
    @running.get_or_insert(found.id, Parent { id: found.id, name: "", since, until: look })
  parent.name = found.name  // It changes at an exec.
  parent.until = look
  parent.starts.grow_by(new_children.size, look)
  parent.finishes.grow_by(new_children.count(child => child.is_finished()), look)
  parent.finishes.grow_by(parent.running_children.difference(running_children).size, look)
  parent.running_children = running_children
  parent.pile.update(look, zombies)
}

// Returns the parents that have exited since the previous look.
fn Watch.close_exited_parents(edit self, snapshot: Snapshot) -> Set<Identity> {
  ids = @running.filter_map((id, parent) => if has_exited(snapshot, parent) { id } else { none })
  for id in ids {
    var parent = @running.swap_remove(id) else panic("it's one of the keys")
    parent.has_exited = true
    parent.pile.orphan_all()
    @exited.push(parent)
  }

  Set.of(ids)
}

// The kernel hands a process's children on just before it shows that process as finished.
fn has_exited(snapshot: Snapshot, parent: Parent) -> Bool {
  not is_running(snapshot, parent.id) or parent.pile.waiting.any((child, _) => {
    snapshot.processes.get(child.pid) is some(found)
      and found.id == child
      and found.parent_pid != parent.id.pid
  })
}

// A descendant stays in scope after the process between it and its root has exited.
fn Watch.pids_in_scope(self, snapshot: Snapshot, children: Map<Int, List<Process>>) -> Set<Int> {
  :trees(roots) = @scope else return Set.of(snapshot.processes.keys())

  var pids = Set<Int>()
  var to_visit = (roots + @watched.keys()).filter(id => snapshot.processes.get(id.pid)?.id == id)
  while to_visit.pop() is some(id) {
    if pids.has(id.pid) { continue }
    pids.add(id.pid)
    for child in children.get(id.pid) else [] { to_visit.push(child.id) }
  }

  pids
}

fn is_running(snapshot: Snapshot, id: Identity) -> Bool {
  snapshot.processes.get(id.pid) is some(found) and found.id == id and found.is_running()
}

fn children_by_parent(snapshot: Snapshot) -> Map<Int, List<Process>> {
  var children = snapshot.processes.values()
  children.retain(child => has_parent_in(snapshot, child))
  children.group_by(child => child.parent_pid)
}

fn has_parent_in(snapshot: Snapshot, child: Process) -> Bool {
  snapshot.processes.get(child.parent_pid) is some(parent) and child.is_child_of(parent.id)
}

fn zombies_among(children: [Process]) -> Map<Identity, Zombie> {
  var zombies = Map<Identity, Zombie>()
  for child in children {
    if child.as_zombie() is some(zombie) { zombies[child.id] = zombie }
  }

  zombies
}

// A parent can be out of sight in another container, or hidden by how /proc is mounted.
fn zombies_of_unseen_parents(snapshot: Snapshot) -> Int {
  snapshot.processes.count((_, found) => {
    found.is_finished() and not has_parent_in(snapshot, found)
  })
}
