// Finds the children that a parent left uncollected for too long, whatever its verdict is.
import ./pile { Pile, Stay }
import ./process { Identity }

const shortest_limit = 5s

pub data Leaks { limit: Duration, children: List<Identity> }

// The claims' terms call none of the code that they judge.
spec fn time_between(times: [Duration], first: Int, last: Int) -> Duration {
  (times.get(last) else 0s) - (times.get(first) else 0s)
}

pub spec fn is_left_past(stay: Stay, times: [Duration], limit: Duration) -> Bool {
  stay.outcome is :waiting | :orphaned
    and time_between(times, stay.first_seen, stay.last_seen) > limit
}

spec fn twice_its_wait(stay: Stay, times: [Duration]) -> Duration {
  time_between(times, stay.first_seen, stay.last_seen + 1) * 2
}

spec fn is_usual_limit(limit: Duration, pile: Pile, times: [Duration]) -> Bool {
  limit >= 5s
    and (every stay in pile.departed {
      stay.outcome is not :collected or twice_its_wait(stay, times) <= limit
    })
    and (limit == 5s or any stay in pile.departed {
      stay.outcome is :collected and twice_its_wait(stay, times) == limit
    })
}

pub fn find(pile: Pile, times: [Duration], leak_after: Duration?) -> Leaks {
  spec stays = pile.departed + pile.waiting.values()
  claim if leak_after is some(chosen) {
    result.limit == chosen
  } else {
    is_usual_limit(result.limit, pile, times)
  }

  claim result.children == stays
    .filter(stay => is_left_past(stay, times, result.limit))
    .map(stay => stay.child.process.id)

  // No limit, however short, accuses a parent that collected every child that lingered.
  claim if result.limit > 0s
      and stays.all(stay => stay.outcome is :collected or stay.last_seen == stay.first_seen) {
    result.children.is_empty()
  }

  limit = leak_after else usual_limit(pile, times)
  leaked = pile.departed.filter(stay => has_leaked(stay, times, limit))
    + pile.waiting.values().filter(stay => has_leaked(stay, times, limit))
  Leaks { limit, children: leaked.map(stay => stay.child.process.id) }
}

pub fn has_leaked(stay: Stay, times: [Duration], limit: Duration) -> Bool {
  claim result == is_left_past(stay, times, limit)

  not stay.is_collected() and stay.wait(times) > limit
}

// Unlike a verdict, this goes by every child that was collected, even one that didn't linger.
fn usual_limit(pile: Pile, times: [Duration]) -> Duration {
  claim is_usual_limit(result, pile, times)

  var limit = shortest_limit
  for stay in pile.departed {
    if stay.is_collected() { limit = max(limit, stay.wait(times) * 2) }
  }

  limit
}

pub data Total { children: Int, parents: Int }

// A zombie that two parents leak in turn is one child.
pub fn total(by_parent: [Leaks]) -> Total {
  Total {
    children: Set.of(by_parent.flat_map(leaked => leaked.children)).size,
    parents: by_parent.count(leaked => not leaked.children.is_empty()),
  }
}
