// Simulated parents, each with a known mistake. Times are in milliseconds.
import random
import ./samples { watch_of }
import ./simulated { Child, processes_at }
import ./watch { Watch }

// Watches a parent with these children, with a look every 100 ms for `length`.
pub fn watch_children(children: [Child], length: Int, from: Int = 0) -> Watch {
  watch_of(List.filled_by(length / 100 + 1, look => processes_at(children, from + look * 100)))
}

// Children that finish at once, at these times.
pub fn jobs_at(times: [Int]) -> List<Child> {
  times.map(time => Child { started: time, died: time })
}

// The same, with a random gap between each and the next.
pub fn jobs(seed: u32, shortest_gap: Int, longest_gap: Int, length: Int) -> List<Child> {
  var rng = random.new(seed), times = List<Int>(), now = 50
  while now < length {
    times.push(now)
    now += rng.between(shortest_gap, longest_gap)
  }

  jobs_at(times)
}

// The same, where each is as likely to come at one moment as at any other.
pub fn jobs_at_random(seed: u32, mean_gap: Int, length: Int) -> List<Child> {
  var rng = random.new(seed), times = List<Int>()
  for now in 0..length {
    if rng.below(mean_gap) == 0 { times.push(now) }
  }

  jobs_at(times)
}

// The same children start at the same times, and each runs for this long.
pub fn run_for(children: [Child], length: Int) -> List<Child> {
  children.map(child => Child { ..child, died: child.started + length })
}

pub type Traffic = regular | uneven | busy | in_bursts

pub fn jobs_of(traffic: Traffic, seed: u32, length: Int) -> List<Child> {
  gap = 200 + Int(seed) % 1300
  match traffic {
    :regular => jobs(seed, gap, gap, length)
    :uneven => jobs(seed, 20, gap, length)
    :busy => jobs(seed, 20, 150, length)
    :in_bursts => jobs(seed, gap, gap * 2, length).flat_map(child => List.filled(3, child))
  }
}

pub fn collect_after(children: [Child], delay: Int) -> List<Child> {
  children.map(child => Child { ..child, collected: child.died + delay })
}

// A timer collects all the children that have died.
pub fn collect_every(children: [Child], period: Int) -> List<Child> {
  children.map(child => Child { ..child, collected: (child.died + 1).round_up(period) })
}

// The parent collects its children a `pause` after this many have died. They have to die in order.
pub fn collect_at_threshold(children: [Child], count: Int, pause: Int = 1) -> List<Child> {
  List.filled_by(children.size, at => Child {
    ..children[at],
    collected: children.get((at + 1).round_up(count) - 1).map(last => last.died + pause),
  })
}

// Each death lets the parent collect the child that died `lag` children before.
pub fn collect_at_finishes(children: [Child], lag: Int = 1) -> List<Child> {
  List.filled_by(children.size, at => Child {
    ..children[at],
    collected: children.get(at + lag)?.died,
  })
}

// The parent collects a child 1 ms before it starts the next.
pub fn collect_at_starts(children: [Child]) -> List<Child> {
  List.filled_by(children.size, at => Child {
    ..children[at],
    collected: children.get(at + 1).map(next => next.started - 1),
  })
}

// The parent collects all the children that have finished, `offset` after it starts each one.
pub fn sweep_at_starts(children: [Child], offset: Int = 0) -> List<Child> {
  sweeps = children.map(child => child.started + offset)
  children.map(child => Child {
    ..child,
    collected: sweeps.filter(sweep => sweep > child.died).min(),
  })
}

pub fn collect_unevenly(children: [Child], seed: u32, shortest: Int, longest: Int) -> List<Child> {
  var rng = random.new(Int(seed) + 1), collected = List<Child>()
  for child in children {
    collected.push(Child { ..child, collected: child.died + rng.between(shortest, longest) })
  }

  collected
}

// The parent takes the children in order, and spends the same time on each.
pub fn collect_in_turn(children: [Child], time_for_each: Int) -> List<Child> {
  var free_at = 0, collected = List<Child>()
  for child in children {
    free_at = max(free_at, child.died) + time_for_each
    collected.push(Child { ..child, collected: free_at })
  }

  collected
}

// Every tenth job fails, and is never collected.
pub fn forget_every_tenth(children: [Child]) -> List<Child> {
  List.filled_by(children.size, at => {
    if at % 10 == 0 {
      Child { ..children[at], collected: none, command: "false" }
    } else {
      Child { ..children[at], command: "true" }
    }
  })
}
