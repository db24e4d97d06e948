// Simulated parents, each with a known mistake. Times are in milliseconds.
import random
import ./process { Process }
import ./samples { dead, running, watch_of }
import ./watch { Watch }

// A child that's never collected has no time for that.
pub data Life { started: Int, died: Int, collected: Int? = none, command: Text = "job" }

// Watches a parent with these children, with a look every 100 ms for `length`.
pub fn watch_lives(lives: [Life], length: Int, from: Int = 0) -> Watch {
  watch_of(List.filled_by(length / 100 + 1, look => processes_at(lives, from + look * 100)))
}

fn processes_at(lives: [Life], now: Int) -> List<Process> {
  var processes: List<Process> = [running(10, 1)]
  for index, life in lives {
    if now < life.started or life.collected is some(time) and time <= now { continue }
    pid = 11 + index
    processes.push(
      if now < life.died { running(pid, 10, life.command) } else { dead(pid, 10, life.command) }
    )
  }

  processes
}

// Children that finish at once, at these times.
pub fn jobs_at(times: [Int]) -> List<Life> { times.map(time => Life { started: time, died: time }) }

// The same, with a random gap between each and the next.
pub fn jobs(seed: u32, shortest_gap: Int, longest_gap: Int, length: Int) -> List<Life> {
  var rng = random.new(seed), times = List<Int>(), now = 50
  while now < length {
    times.push(now)
    now += rng.between(shortest_gap, longest_gap)
  }

  jobs_at(times)
}

// The same, where each is as likely to come at one moment as at any other.
pub fn jobs_at_random(seed: u32, mean_gap: Int, length: Int) -> List<Life> {
  var rng = random.new(seed), times = List<Int>()
  for now in 0..length {
    if rng.below(mean_gap) == 0 { times.push(now) }
  }

  jobs_at(times)
}

// The same children start at the same times, and each runs for this long.
pub fn run_for(lives: [Life], length: Int) -> List<Life> {
  lives.map(life => Life { ..life, died: life.started + length })
}

pub type Traffic = regular | uneven | busy | in_bursts

pub fn jobs_of(traffic: Traffic, seed: u32, length: Int) -> List<Life> {
  gap = 200 + Int(seed) % 1300
  match traffic {
    :regular => jobs(seed, gap, gap, length)
    :uneven => jobs(seed, 20, gap, length)
    :busy => jobs(seed, 20, 150, length)
    :in_bursts => jobs(seed, gap, gap * 2, length).flat_map(life => List.filled(3, life))
  }
}

pub fn collect_after(lives: [Life], delay: Int) -> List<Life> {
  lives.map(life => Life { ..life, collected: life.died + delay })
}

// A timer collects all the children that have died.
pub fn collect_every(lives: [Life], period: Int) -> List<Life> {
  lives.map(life => Life { ..life, collected: (life.died + 1).round_up(period) })
}

// The parent collects its children a `pause` after this many have died. They have to die in order.
pub fn collect_at_threshold(lives: [Life], count: Int, pause: Int = 1) -> List<Life> {
  List.filled_by(lives.size, at => Life {
    ..lives[at],
    collected: lives.get((at + 1).round_up(count) - 1).map(last => last.died + pause),
  })
}

// Each death lets the parent collect the child that died `lag` children before.
pub fn collect_at_finishes(lives: [Life], lag: Int = 1) -> List<Life> {
  List.filled_by(lives.size, at => Life { ..lives[at], collected: lives.get(at + lag)?.died })
}

// The parent collects a child 1 ms before it starts the next.
pub fn collect_at_starts(lives: [Life]) -> List<Life> {
  List.filled_by(lives.size, at => Life {
    ..lives[at],
    collected: lives.get(at + 1).map(next => next.started - 1),
  })
}

// The parent collects all the children that have finished, `offset` after it starts each one.
pub fn sweep_at_starts(lives: [Life], offset: Int = 0) -> List<Life> {
  sweeps = lives.map(life => life.started + offset)
  lives.map(life => Life { ..life, collected: sweeps.filter(sweep => sweep > life.died).min() })
}

pub fn collect_unevenly(lives: [Life], seed: u32, shortest: Int, longest: Int) -> List<Life> {
  var rng = random.new(Int(seed) + 1), collected = List<Life>()
  for life in lives {
    collected.push(Life { ..life, collected: life.died + rng.between(shortest, longest) })
  }

  collected
}

// The parent takes the children in order, and spends the same time on each.
pub fn collect_in_turn(lives: [Life], time_for_each: Int) -> List<Life> {
  var free_at = 0, collected = List<Life>()
  for life in lives {
    free_at = max(free_at, life.died) + time_for_each
    collected.push(Life { ..life, collected: free_at })
  }

  collected
}

// Every tenth job fails, and is never collected.
pub fn forget_every_tenth(lives: [Life]) -> List<Life> {
  List.filled_by(lives.size, at => {
    if at % 10 == 0 {
      Life { ..lives[at], collected: none, command: "false" }
    } else {
      Life { ..lives[at], command: "true" }
    }
  })
}
