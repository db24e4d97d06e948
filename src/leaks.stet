// Finds the children that a parent left uncollected for too long, whatever its verdict is.
import ./pile { Pile, Stay }
import ./process { Identity }
import ./watch { Parent }

const shortest_limit = 5s

pub data Leaks { limit: Duration, children: List<Identity> }

pub fn find(pile: Pile, times: [Duration], leak_after: Duration?) -> Leaks {
  limit = leak_after else usual_limit(pile, times)
  leaked = pile.departed.filter(stay => has_leaked(stay, times, limit))
    + pile.waiting.values().filter(stay => has_leaked(stay, times, limit))
  Leaks { limit, children: leaked.map(stay => stay.child.process.id) }
}

pub fn has_leaked(stay: Stay, times: [Duration], limit: Duration) -> Bool {
  not stay.is_collected() and stay.wait(times) > limit
}

// Unlike a verdict, this goes by every child that was collected, even one that didn't linger.
fn usual_limit(pile: Pile, times: [Duration]) -> Duration {
  var limit = shortest_limit
  for stay in pile.departed {
    if stay.is_collected() { limit = max(limit, stay.wait(times) * 2) }
  }

  limit
}

pub data Total { children: Int, parents: Int }

// A zombie that two parents leak in turn is one child.
pub fn total(parents: [Parent], times: [Duration], leak_after: Duration?) -> Total {
  leaked = parents.map(parent => find(parent.pile, times, leak_after).children)
  Total {
    children: Set.of(leaked.flat_map(children => children)).size,
    parents: leaked.count(children => not children.is_empty()),
  }
}
