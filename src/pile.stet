// The history of one parent's zombies.
import ./process { Identity, Zombie }

// The watcher's looks at the machine are numbered from 0.
pub type Look = Int

pub type Outcome =
  | waiting  // It was still there at the latest look.
  | collected
  | orphaned  // It left when its parent exited.

// One child's time as a zombie. Unless it's waiting, it was gone at the look after `last_seen`.
pub data Stay { child: Zombie, first_seen: Look, last_seen: Look, outcome: Outcome }

pub fn Stay.gone(self) -> Look { @last_seen + 1 }

pub fn Stay.is_collected(self) -> Bool { @outcome is :collected }

// A child that was there when the watch began may have died at any time before.
pub fn Stay.was_there_at_start(self) -> Bool { @first_seen == 0 }

pub type Pile {
  pub readonly starting: Int = 0,
  pub readonly arrivals: Int = 0,
  pub readonly departed: List<Stay> = [],
  pub readonly waiting: Map<Identity, Stay> = Map(),
}
  claim @starting + @arrivals - @departed.size == @waiting.size

pub fn Pile.new() -> Pile { Pile {} }

// Records that at this look the parent was running, and had exactly these zombies.
pub fn Pile.update(edit self, look: Look, zombies: Map<Identity, Zombie>) {
  claim every id: Identity { @waiting.has(id) == zombies.has(id) }

  for id in @waiting.keys() {
    if not zombies.has(id) { @depart(id, :collected) }
  }

  for id, child in zombies { @see(id, child, look) }
}

// Records that the parent has exited, which passes its zombies to another process.
pub fn Pile.orphan_all(edit self) {
  claim @waiting.is_empty()
  claim @collected() == (old self).collected()

  for id in @waiting.keys() { @depart(id, :orphaned) }
}

pub fn Pile.collected(self) -> Int { @departed.count(stay => stay.is_collected()) }

// Returns every child's stay, in the order that they were first seen dead.
pub fn Pile.stays(self) -> List<Stay> {
  (@departed + @waiting.values()).sorted_by(stay => (stay.first_seen, stay.child.process.id.pid))
}

fn Pile.see(edit self, id: Identity, child: Zombie, look: Look) {
  if edit @waiting.get(id) is some(stay) {
    stay.last_seen = look
    return
  }

  @waiting[id] = Stay { child, first_seen: look, last_seen: look, outcome: :waiting }
  if look == 0 { @starting += 1 } else { @arrivals += 1 }
}

fn Pile.depart(edit self, id: Identity, outcome: Outcome) {
  stay = @waiting.swap_remove(id) else panic("only a waiting child departs")
  @departed.push(Stay { ..stay, outcome })
}
