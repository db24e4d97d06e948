// Turns a series of snapshots into a history for each parent.
part watch_terms

import ./pile { Look, Pile }
import ./process { Identity, Process, Zombie }
import ./procfs { Snapshot }

pub type Scope =
  | whole_machine
  | trees(roots: List<Identity>)  // These processes and their descendants.

// The look that first saw a process, alive or dead, which is as close as the watcher gets to its
// birth.
type Birth = Look

// A process that has been seen with a zombie.
pub data Parent {
  id: Identity,
  name: Text,
  since: Look,  // Its pile was `pile.starting` at this look.
  until: Look,  // The latest look that found it running.
  has_exited: Bool = false,
  pile: Pile = Pile.new(),
  // When each child started and finished, from the parent's first zombie on. These include the
  // children that were collected too quickly to be seen dead.
  starts: List<Look> = [],
  finishes: List<Look> = [],
  running_children: Set<Identity> = Set(),
  // The zombies that stayed while a child that was born after their death was collected.
  overtaken: Set<Identity> = Set(),
}

pub type Watch {
  pub readonly scope: Scope,
  pub readonly times: List<Duration> = [],  // When each look began, counted from the first.
  pub readonly hidden: Int = 0,  // The processes that the latest look couldn't read or place.
  in_scope: Map<Identity, Birth> = Map(),  // The processes that are being watched.
  running: Map<Identity, Parent> = Map(),
  exited: List<Parent> = [],
}
  claim every id, parent in @running {
    parent.id == id and not parent.has_exited and @in_scope.has(id)
  }
  claim every parent in @exited { parent.has_exited and parent.pile.waiting.is_empty() }

pub fn Watch.new(take scope: Scope) -> Watch { Watch { scope } }

pub fn Watch.parents(self) -> List<Parent> { @running.values() + @exited }

pub fn Watch.pids_with_zombies(self) -> List<Int> {
  claim every id, parent in @running { parent.pile.waiting.is_empty() or result.has(id.pid) }

  @running.filter_map((id, parent) => if parent.pile.waiting.is_empty() { none } else { id.pid })
}

// Returns true once every process that the user named has exited.
pub fn Watch.has_lost_its_roots(self, snapshot: Snapshot) -> Bool {
  claim result == (@scope is :trees(roots) and every root in roots { not is_alive(snapshot, root) })

  @scope is :trees(roots) and not roots.any(root => is_running(snapshot, root))
}

pub fn Watch.observe(edit self, at: Duration, snapshot: Snapshot) {
  claim @times == old @times + [at] and @scope == old @scope

  // Each running parent has exactly its own finished children, and its counts say what changed.
  claim every id, parent in @running {
    is_alive(snapshot, id)
      and is_up_to_date(parent, (old @running).get(id), id, snapshot, (old @times).size)
  }

  // No watched process's first zombie is missed.
  claim every id, _ in @in_scope {
    if is_alive(snapshot, id) and not (old @running).has(id) and not @running.has(id) {
      every child: Identity { not is_zombie_of(snapshot, child, id) }
    }
  }

  // A parent's history ends when it exits, even if its ID is reused, and it collects nothing more.
  claim every id, parent in old @running { @running.has(id) == carries_on(snapshot, parent) }
  claim @has_closed(old self, snapshot)

  // The right processes are watched. One stays so while it lasts, and its ID passes nothing on.
  claim covers_scope(@in_scope, @scope, snapshot)
  claim every id, _ in old @in_scope { @in_scope.has(id) == is_present(snapshot, id) }
  claim keeps_to_scope(@in_scope, old @in_scope, @scope, snapshot)

  look = @times.size
  @times.push(at)
  just_exited = @close_exited_parents(snapshot)
  spec earlier = @running

  children = children_by_parent(snapshot)
  in_scope = @processes_in_scope(snapshot, children, look)
  for id, born in in_scope {
    invariant every other, parent in @running {
      parent.id == other and not parent.has_exited and in_scope.has(other)
    }

    invariant every other: Identity {
      if in_scope.has(other)
          and not _rest.has(other)
          and is_alive(snapshot, other)
          and not just_exited.has(other) {
        is_up_to_date(@running.get(other), earlier.get(other), other, snapshot, look)
      } else {
        identical(@running.get(other), earlier.get(other))
      }
    }

    found = snapshot.processes[id.pid]
    if found.is_running() and not just_exited.has(id) {
      observe_parent(
        edit @running,
        found,
        children.get(id.pid) else [],
        @in_scope,
        born,
        look,
        proof_only(snapshot),
      )
    }
  }

  @in_scope = in_scope
  @hidden = snapshot.unreadable
  if @scope is :whole_machine { @hidden += zombies_of_unseen_parents(snapshot) }
}

fn observe_parent(
  edit running: Map<Identity, Parent>,
  found: Process,
  children: [Process],
  was_in_scope: Map<Identity, Birth>,
  born: Birth,
  look: Look,
  snapshot: ProofOnly<Snapshot>,
) {
  proved require lists_children(children, found.id, snapshot)
  proved require every id, parent in running { parent.id == id and not parent.has_exited }
  claim every id, parent in running { parent.id == id and not parent.has_exited }
  claim is_up_to_date(running.get(found.id), (old running).get(found.id), found.id, snapshot, look)
  claim every other: Identity {
    other == found.id or identical(running.get(other), (old running).get(other))
  }

  zombies = zombies_among(children)
  prove every child: Identity {
    zombies.has(child) == is_zombie_of(snapshot, child, found.id)
  }

  if zombies.is_empty() and not running.has(found.id) { return }

  since = max(born - 1, 0)
  edit parent =
    running.get_or_insert(found.id, Parent { id: found.id, name: "", since, until: look })
  parent.name = found.name  // It changes at an exec.
  parent.advance(look, children, zombies, was_in_scope)
}

// Takes a parent from the previous look to this one.
fn Parent.advance(
  edit self,
  look: Look,
  children: [Process],
  zombies: Map<Identity, Zombie>,
  was_in_scope: Map<Identity, Birth>,
) {
  proved require every id, zombie in zombies { zombie.process.id == id }
  claim @id == old @id and @has_exited == old @has_exited and @until == look
  claim every id: Identity { @pile.waiting.has(id) == zombies.has(id) }
  claim @pile.follows(old @pile, look)
  claim every id: Identity {
    @overtaken.has(id)
      == ((old @overtaken).has(id) or is_overtaken(id, old self, children, was_in_scope))
  }

  changes = @changes_in(children, was_in_scope)
  @until = look
  @starts.grow_by(changes.starts, look)
  @finishes.grow_by(changes.finishes, look)
  @overtaken.extend(changes.overtaken)
  @running_children = changes.running
  @pile.update(look, zombies)
}

// What a parent's children have done since the previous look.
data Changes { starts: Int, finishes: Int, overtaken: List<Identity>, running: Set<Identity> }

fn Parent.changes_in(self, children: [Process], was_in_scope: Map<Identity, Birth>) -> Changes {
  claim every id: Identity {
    result.overtaken.has(id) == is_overtaken(id, self, children, was_in_scope)
  }

  present = Set.of(children.map(child => child.id))
  gone = (@running_children.keys() + @pile.waiting.keys()).filter(id => not present.has(id))
  prove every id: Identity { present.has(id) == children.any(child => child.id == id) }
  prove every id: Identity { gone.has(id) == has_gone(id, self, children) }

  // A zombie that's adopted finishes for its new parent too, which gets a SIGCHLD for it.
  newly_dead = children.count(child => child.is_finished() and not @pile.waiting.has(child.id))
  never_seen_dead = gone.count(id => @running_children.has(id))
  Changes {
    starts: children.count(child => not was_in_scope.has(child.id)),
    finishes: newly_dead + never_seen_dead,
    overtaken: @overtaken_by(gone, present, was_in_scope),
    running: Set.of(children.filter(child => not child.is_finished()).map(child => child.id)),
  }
}

// Returns the zombies that are still `present`, and were dead before one that has `gone` was born.
fn Parent.overtaken_by(
  self,
  gone: [Identity],
  present: Set<Identity>,
  was_in_scope: Map<Identity, Birth>,
) -> List<Identity> {
  claim every id: Identity {
    result.has(id)
      == (@pile.waiting.get(id) is some(stay)
        and present.has(id)
        and any other, born in was_in_scope { born > stay.first_seen and gone.has(other) })
  }

  latest_birth = gone.map(id => was_in_scope[id]).max() else return []
  prove any other, born in was_in_scope { born == latest_birth and gone.has(other) }
  prove every other, born in was_in_scope { not gone.has(other) or born <= latest_birth }
  @pile.waiting.filter((id, stay) => stay.first_seen < latest_birth and present.has(id)).keys()
}

// Returns the parents that have exited since the previous look.
fn Watch.close_exited_parents(edit self, snapshot: Snapshot) -> Set<Identity> {
  claim @has_closed(old self, snapshot)
  claim every id, parent in old @running { result.has(id) == not carries_on(snapshot, parent) }
  claim every id in result { (old @running).has(id) and not @running.has(id) }
  claim every id: Identity {
    result.has(id) or identical(@running.get(id), (old @running).get(id))
  }

  claim identical(self, Watch { ..old self, running: @running, exited: @exited })

  ended = @running.filter((_, parent) => has_exited(snapshot, parent))
  @running.retain((id, _) => not ended.has(id))
  @exited.append(ended.values().map(parent => parent.closed()))
  Set.of(ended.keys())
}

fn Parent.closed(self) -> Parent {
  claim is_closed_from(result, self) and result.has_exited

  var parent = Parent { ..self, has_exited: true }
  parent.pile.orphan_all()
  parent
}

// The kernel hands a process's children on just before it shows that process as finished.
fn has_exited(snapshot: Snapshot, parent: Parent) -> Bool {
  claim result == not carries_on(snapshot, parent)

  not is_running(snapshot, parent.id) or parent.pile.waiting.any((child, _) => {
    snapshot.processes.get(child.pid) is some(found)
      and found.id == child
      and found.parent_pid != parent.id.pid
  })
}

// A descendant stays in scope after the process between it and its root has exited.
fn Watch.processes_in_scope(
  self,
  snapshot: Snapshot,
  children: Map<Int, List<Process>>,
  look: Look,
) -> Map<Identity, Birth> {
  proved require groups_children(children, snapshot)
  claim every id, _ in result { is_present(snapshot, id) }
  claim every id, _ in @in_scope { result.has(id) == is_present(snapshot, id) }
  claim covers_scope(result, @scope, snapshot)
  claim keeps_to_scope(result, @in_scope, @scope, snapshot)

  var to_visit = match @scope {
    :whole_machine => snapshot.processes.map((_, found) => found.id)
    :trees(roots) =>
      (roots + @in_scope.keys()).filter(id => snapshot.processes.get(id.pid)?.id == id)
  }

  var in_scope = Map<Identity, Birth>()
  while to_visit.pop() is some(id) {
    invariant every other in to_visit { is_present(snapshot, other) }
    invariant every other, _ in in_scope { is_present(snapshot, other) }
    invariant every other, _ in @in_scope {
      not is_present(snapshot, other) or in_scope.has(other) or to_visit.has(other)
    }

    invariant if @scope is :whole_machine {
      every _, found in snapshot.processes { in_scope.has(found.id) or to_visit.has(found.id) }
    }

    invariant if @scope is :trees(roots) {
      every root in roots {
        not is_present(snapshot, root) or in_scope.has(root) or to_visit.has(root)
      }
    }

    invariant every parent, _ in in_scope {
      every _, found in snapshot.processes {
        not is_child(snapshot, found.id, parent) or in_scope.has(found.id) or to_visit.has(found.id)
      }
    }

    invariant every other in to_visit { belongs(other, in_scope, @in_scope, @scope, snapshot) }
    invariant keeps_to_scope(in_scope, @in_scope, @scope, snapshot)

    if in_scope.has(id) { continue }
    in_scope[id] = @in_scope.get(id) else look
    own = child_ids(children, id, proof_only(snapshot))
    spec waiting = to_visit
    to_visit.extend(own)
    prove every other: Identity {
      to_visit.has(other) == (waiting.has(other) or own.has(other))
    }

    prove every other in own { belongs(other, in_scope, @in_scope, @scope, snapshot) }
    prove every other in waiting { belongs(other, in_scope, @in_scope, @scope, snapshot) }
  }

  in_scope
}

fn child_ids(
  children: Map<Int, List<Process>>,
  parent: Identity,
  snapshot: ProofOnly<Snapshot>,
) -> List<Identity> {
  proved require groups_children(children, snapshot) and is_present(snapshot, parent)
  claim every id in result { is_child(snapshot, id, parent) }
  claim every _, found in snapshot.processes {
    not is_child(snapshot, found.id, parent) or result.has(found.id)
  }

  own = children.get(parent.pid) else []
  prove lists_children(own, parent, snapshot)
  own.map(child => child.id)
}

fn is_running(snapshot: Snapshot, id: Identity) -> Bool {
  claim result == is_alive(snapshot, id)

  snapshot.processes.get(id.pid) is some(found) and found.id == id and found.is_running()
}

fn children_by_parent(snapshot: Snapshot) -> Map<Int, List<Process>> {
  claim groups_children(result, snapshot)

  var children = snapshot.processes.values()
  children.retain(child => has_parent_in(snapshot, child))
  prove every child in children {
    snapshot.processes.get(child.id.pid) == child and has_parent_in(snapshot, child)
  }

  prove every _, found in snapshot.processes {
    not has_parent_in(snapshot, found) or children.has(found)
  }

  groups = children.group_by(child => child.parent_pid)
  prove every pid, group in groups { group == children.filter(child => child.parent_pid == pid) }
  prove every pid, group in groups {
    every child in group { children.has(child) and child.parent_pid == pid }
  }

  prove every child in children {
    groups.get(child.parent_pid) is some(group) and group.has(child)
  }

  groups
}

fn has_parent_in(snapshot: Snapshot, child: Process) -> Bool {
  snapshot.processes.get(child.parent_pid) is some(parent) and child.is_child_of(parent.id)
}

fn zombies_among(children: [Process]) -> Map<Identity, Zombie> {
  claim every id, zombie in result {
    zombie.process.id == id and children.has(zombie.process) and zombie.process.threads == 1
  }

  claim every child in children {
    if child.state == 'Z' and child.threads == 1 { result.has(child.id) }
  }

  var zombies = Map<Identity, Zombie>()
  for child in children {
    if child.as_zombie() is some(zombie) { zombies[child.id] = zombie }
  }

  zombies
}

// A parent can be out of sight in another container, or hidden by how /proc is mounted.
fn zombies_of_unseen_parents(snapshot: Snapshot) -> Int {
  snapshot.processes.count((_, found) => {
    found.is_finished() and not has_parent_in(snapshot, found)
  })
}
