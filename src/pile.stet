// The history of one parent's zombies.
import ./process { Identity, Zombie }

// The watcher's looks at the machine are numbered from 0.
pub type Look = Int

pub type Outcome =
  | waiting  // It was still there at the latest look.
  | collected
  | orphaned  // It left when its parent exited.

// One child's time as a zombie. Unless it's waiting, it was gone at the look after `last_seen`.
pub data Stay { child: Zombie, first_seen: Look, last_seen: Look, outcome: Outcome }

pub fn Stay.gone(self) -> Look { @last_seen + 1 }

pub fn Stay.is_collected(self) -> Bool { @outcome is :collected }

// It was a zombie at two looks in a row, so it waited for at least the interval.
pub fn Stay.has_lingered(self) -> Bool { @last_seen > @first_seen }

// How long a child waited to be collected, or had waited when it was last seen.
pub fn Stay.wait(self, times: [Duration]) -> Duration {
  end = if @is_collected() { @gone() } else { @last_seen }
  times[end] - times[@first_seen]
}

// A child that was there when the watch began may have died at any time before.
pub fn Stay.was_there_at_start(self) -> Bool { @first_seen == 0 }

pub type Pile {
  pub readonly starting: Int = 0,
  pub readonly arrivals: Int = 0,
  pub readonly departed: List<Stay> = [],
  pub readonly waiting: Map<Identity, Stay> = Map(),
}
  claim @starting + @arrivals - @departed.size == @waiting.size
  claim @starting
    == @departed.count(stay => stay.first_seen == 0)
      + @waiting.values().count(stay => stay.first_seen == 0)
  claim every stay in @departed { stay.outcome is not :waiting }
  // A stay is filed under its own child's identity, which includes the start time.
  claim every id, stay in @waiting { stay.child.process.id == id and stay.outcome is :waiting }

pub fn Pile.new() -> Pile { Pile {} }

// Says what each count and each stay means, by comparing a pile with what it was a look earlier.
pub spec fn Pile.follows(self, before: Pile, look: Look) -> Bool {
  @counts_newcomers(before, look)
    and @lists_leavers(before, :collected)
    and @dates_stays(before, look)
}

// The same for a parent that has exited: all that were waiting depart, and none of them is
// collected.
pub spec fn Pile.is_left_from(self, before: Pile) -> Bool {
  @waiting.is_empty()
    and @starting == before.starting
    and @arrivals == before.arrivals
    and @lists_leavers(before, :orphaned)
}

// A child that wasn't there before is counted once: as starting at the first look, or else
// arriving.
spec fn Pile.counts_newcomers(self, before: Pile, look: Look) -> Bool {
  newcomers = @waiting.entry_list().count(entry => not before.waiting.has(entry.key))
  @starting == before.starting + (if look == 0 { newcomers } else { 0 })
    and @arrivals == before.arrivals + (if look == 0 { 0 } else { newcomers })
}

// The departures grow by exactly the children that are no longer there, and earlier ones stand.
spec fn Pile.lists_leavers(self, before: Pile, outcome: Outcome) -> Bool {
  leavers = before.waiting.entry_list().filter(entry => not @waiting.has(entry.key))
  @departed == before.departed + leavers.map(entry => Stay { ..entry.value, outcome })
}

// Only a child that was there before has an earlier first look, so a reused ID starts a new stay.
spec fn Pile.dates_stays(self, before: Pile, look: Look) -> Bool {
  every id, stay in @waiting {
    stay.last_seen == look and stay.first_seen == (before.waiting.get(id)?.first_seen else look)
  }
}

// Records that at this look the parent was running, and had exactly these zombies.
pub fn Pile.update(edit self, look: Look, zombies: Map<Identity, Zombie>) {
  proved require every id, zombie in zombies { zombie.process.id == id }
  claim every id: Identity { @waiting.has(id) == zombies.has(id) }
  claim @follows(old self, look)

  @keep_only(zombies, :collected)
  @see_all(zombies, look)
}

// Records that the parent has exited, which passes its zombies to another process.
pub fn Pile.orphan_all(edit self) {
  claim @is_left_from(old self)

  @keep_only(Map(), :orphaned)
}

pub fn Pile.collected(self) -> Int { @departed.count(stay => stay.is_collected()) }

// Returns every child's stay, in the order that they were first seen dead.
pub fn Pile.stays(self) -> List<Stay> {
  claim is_permutation(result, @departed + @waiting.values())

  // The pile's counts can be worked out again from its stays.
  claim result.count(stay => stay.first_seen == 0) == @starting
  claim result.count(stay => stay.first_seen != 0) == @arrivals
  claim result.count(stay => stay.outcome is not :waiting) == @departed.size
  claim result.count(stay => stay.outcome is :waiting) == @waiting.size

  spec unsorted = @departed + @waiting.values()
  prove unsorted.count(stay => stay.first_seen == 0) == @starting
  prove unsorted.count(stay => stay.first_seen != 0) == @arrivals
  prove @waiting.values().count(stay => stay.outcome is :waiting) == @waiting.size
  prove @departed.count(stay => stay.outcome is :waiting) == 0
  prove unsorted.count(stay => stay.outcome is :waiting) == @waiting.size
  prove unsorted.count(stay => stay.outcome is not :waiting) == @departed.size
  (@departed + @waiting.values()).sorted_by(stay => (stay.first_seen, stay.child.process.id.pid))
}

// The other children depart, with this outcome.
fn Pile.keep_only(edit self, zombies: Map<Identity, Zombie>, outcome: Outcome) {
  proved require outcome is not :waiting
  claim every id: Identity {
    @waiting.has(id) == ((old @waiting).has(id) and zombies.has(id))
  }

  claim every id, stay in @waiting { (old @waiting).get(id) == stay }
  claim @starting == old @starting and @arrivals == old @arrivals
  claim @departed
    == old @departed
      + (old @waiting).entry_list()
        .filter(entry => not zombies.has(entry.key))
        .map(entry => Stay { ..entry.value, outcome })

  proof permutation_partition(
    @waiting.entry_list(),
    entry => zombies.has(entry.key),
    entry => not zombies.has(entry.key),
  )
  leavers = @waiting.filter((id, _) => not zombies.has(id)).entry_list()
  @departed.append(leavers.map(entry => Stay { ..entry.value, outcome }))
  @waiting.retain((id, _) => zombies.has(id))
  prove is_permutation(@waiting.entry_list() + leavers, (old @waiting).entry_list())
  prove (@waiting.entry_list() + leavers).count(entry => entry.value.first_seen == 0)
    == (old @waiting).entry_list().count(entry => entry.value.first_seen == 0)
  prove @departed.count(stay => stay.first_seen == 0)
    == (old @departed).count(stay => stay.first_seen == 0)
      + leavers.count(entry => entry.value.first_seen == 0)
  prove @waiting.values().count(stay => stay.first_seen == 0)
    == @waiting.entry_list().count(entry => entry.value.first_seen == 0)
  prove (old @waiting).values().count(stay => stay.first_seen == 0)
    == (old @waiting).entry_list().count(entry => entry.value.first_seen == 0)
}

fn Pile.see_all(edit self, zombies: Map<Identity, Zombie>, look: Look) {
  proved require every id, zombie in zombies { zombie.process.id == id }
  proved require every id, _ in @waiting { zombies.has(id) }
  claim every id: Identity { @waiting.has(id) == zombies.has(id) }
  claim @departed == old @departed
  claim @counts_newcomers(old self, look)
  claim @dates_stays(old self, look)

  for id, child in zombies {
    invariant every other, _ in old @waiting { @waiting.has(other) }
    invariant every other, stay in @waiting {
      zombies.has(other)
        and (_rest.has(other) or stay.last_seen == look)
        and stay.first_seen == ((old @waiting).get(other)?.first_seen else look)
    }

    if edit @waiting.get(id) is some(stay) {
      stay.last_seen = look
    } else {
      @waiting[id] = Stay { child, first_seen: look, last_seen: look, outcome: :waiting }
      if look == 0 { @starting += 1 } else { @arrivals += 1 }
    }
  }
}
