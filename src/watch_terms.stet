// The terms that the claims in watch.stet use. They call none of the code that they judge.
part of watch

// This very process is there, and not just one with its process ID.
spec fn is_present(snapshot: Snapshot, id: Identity) -> Bool {
  snapshot.processes.get(id.pid) is some(found) and found.id.started == id.started
}

spec fn is_alive(snapshot: Snapshot, id: Identity) -> Bool {
  snapshot.processes.get(id.pid) is some(found)
    and found.id.started == id.started
    and not found.is_exiting
    and not (found.state == 'Z' and found.threads == 1)
}

spec fn is_child(snapshot: Snapshot, child: Identity, parent: Identity) -> Bool {
  snapshot.processes.get(child.pid) is some(found)
    and found.id.started == child.started
    and found.parent_pid == parent.pid
    and child.started >= parent.started
}

spec fn is_zombie_of(snapshot: Snapshot, child: Identity, parent: Identity) -> Bool {
  is_child(snapshot, child, parent)
    and snapshot.processes.get(child.pid) is some(found)
    and found.state == 'Z'
    and found.threads == 1
}

// It's alive, and none of the zombies that it had has passed to another process.
spec fn carries_on(snapshot: Snapshot, parent: Parent) -> Bool {
  is_alive(snapshot, parent.id) and every child, _ in parent.pile.waiting {
    not is_present(snapshot, child)
      or snapshot.processes.get(child.pid)?.parent_pid == parent.id.pid
  }
}

// The pile holds exactly the parent's own finished children, and its counts follow from its earlier
// pile. Only a process that has never had a zombie may be without one.
spec fn is_up_to_date(
  now: Parent?,
  before: Parent?,
  id: Identity,
  snapshot: Snapshot,
  look: Look,
) -> Bool {
  parent = now
    else return before is none and every child: Identity { not is_zombie_of(snapshot, child, id) }
  (every child: Identity {
    parent.pile.waiting.has(child) == is_zombie_of(snapshot, child, id)
  })
    and parent.until == look
    and if before is some(earlier) {
      parent.pile.follows(earlier.pile, look)
    } else {
      parent.pile.follows(Pile.new(), look)
    }
}

// It has the history that it had, and the children that it left are marked as orphaned.
spec fn is_closed_from(closed: Parent, before: Parent) -> Bool {
  closed.id == before.id and closed.until == before.until and closed.pile.is_left_from(before.pile)
}

// Every process is watched, or else every named one and every child of a watched one.
spec fn covers_scope(in_scope: Map<Identity, Birth>, scope: Scope, snapshot: Snapshot) -> Bool {
  match scope {
    :whole_machine => every _, found in snapshot.processes { in_scope.has(found.id) }
    :trees(roots) => (every root in roots { in_scope.has(root) == is_present(snapshot, root) })
      and every parent, _ in in_scope {
        every _, found in snapshot.processes {
          not is_child(snapshot, found.id, parent) or in_scope.has(found.id)
        }
      }
  }
}

// It was named, or was watched before, or is the child of a watched process.
spec fn belongs(
  id: Identity,
  in_scope: Map<Identity, Birth>,
  was_in_scope: Map<Identity, Birth>,
  scope: Scope,
  snapshot: Snapshot,
) -> Bool {
  :trees(roots) = scope else return true
  roots.has(id)
    or was_in_scope.has(id)
    or snapshot.processes.get(id.pid) is some(found)
      and snapshot.processes.get(found.parent_pid) is some(parent)
      and in_scope.has(parent.id)
      and id.started >= parent.id.started
}

spec fn keeps_to_scope(
  in_scope: Map<Identity, Birth>,
  was_in_scope: Map<Identity, Birth>,
  scope: Scope,
  snapshot: Snapshot,
) -> Bool {
  every id, _ in in_scope {
    is_present(snapshot, id) and belongs(id, in_scope, was_in_scope, scope, snapshot)
  }
}

// `children` has the children of the process `parent`, and nothing else.
spec fn lists_children(children: [Process], parent: Identity, snapshot: Snapshot) -> Bool {
  (every child in children {
    snapshot.processes.get(child.id.pid) == child and is_child(snapshot, child.id, parent)
  })
    and every _, found in snapshot.processes {
      not is_child(snapshot, found.id, parent) or children.has(found)
    }
}

// The exited parents are those from before, and then each one that hasn't carried on.
spec fn Watch.has_closed(self, before: Watch, snapshot: Snapshot) -> Bool {
  ended = before.running.entry_list().filter(entry => not carries_on(snapshot, entry.value))
  @exited.size == before.exited.size + ended.size
    and (every at, parent in before.exited { identical(@exited[at], parent) })
    and every at, entry in ended {
      is_closed_from(@exited[before.exited.size + at], entry.value)
    }
}

spec fn groups_children(children: Map<Int, List<Process>>, snapshot: Snapshot) -> Bool {
  every pid, parent in snapshot.processes {
    lists_children(children.get(pid) else [], parent.id, snapshot)
  }
}

// This zombie is still among the `children`, and one that was first seen after its death has gone.
spec fn is_overtaken(
  id: Identity,
  before: Parent,
  children: [Process],
  was_in_scope: Map<Identity, Birth>,
) -> Bool {
  before.pile.waiting.get(id) is some(stay)
    and children.any(child => child.id == id)
    and any other, born in was_in_scope {
      born > stay.first_seen and has_gone(other, before, children)
    }
}

spec fn has_gone(id: Identity, before: Parent, children: [Process]) -> Bool {
  (before.running_children.has(id) or before.pile.waiting.has(id))
    and not children.any(child => child.id == id)
}
