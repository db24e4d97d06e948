// Drawn histories of one parent. Their events are given as the numbers of looks.
import random
import ./process { Process }
import ./samples { snapshot_of }
import ./simulated { Child, usual_parent }
import ./watch { Watch }

pub data History {
  times: List<Duration>,
  children: List<Child>,
  until: Int,  // The last look that finds the parent running. Its children go when it does.
}

fn History.processes_at(self, look: Int, parent: Int = usual_parent) -> List<Process> {
  if look > @until { [] } else { simulated.processes_at(@children, look, parent) }
}

pub fn History.watch(self) -> Watch {
  var watched = Watch.new(:whole_machine)
  for look, time in @times { watched.observe(time, snapshot_of(@processes_at(look))) }
  watched
}

// Watches a parent for each history, at the first one's times.
pub fn watch_together(drawn: [History]) -> Watch {
  var watched = Watch.new(:whole_machine)
  for look, time in drawn[0].times {
    var processes = List<Process>()
    for at, history in drawn { processes.append(history.processes_at(look, 100 * (at + 1))) }
    watched.observe(time, snapshot_of(processes))
  }

  watched
}

// A drawn history lasts a few seconds, so few of its children leak unless it's slowed.
pub fn History.slowed(self, factor: Int) -> History {
  History { ..self, times: @times.map(time => time * factor) }
}

// The children take turns among this many commands.
pub fn History.with_commands(self, count: Int) -> History {
  children = List.filled_by(@children.size, at => Child {
    ..@children[at],
    command: "c{count - at % count}",
  })

  History { ..self, children }
}

type Habit =
  | never_waits
  | is_prompt
  | delays
  | dawdles
  | uses_timer
  | waits_at_start
  | waits_at_finish

// The parent mostly keeps to one habit, and the history is short, so that close scores are common.
pub fn draw(seed: u32) -> History {
  var rng = random.new(seed), times: List<Duration> = [0s]
  is_steady = rng.below(2) == 0
  for look in 0..rng.between(2, 40) {
    times.push(times[look] + if is_steady { 100ms } else { 10ms * rng.between(5, 20) })
  }

  longest_run = rng.below(5)
  unplanned = List
    .filled_by(rng.between(1, 12), _ => {
      started = max(rng.between(-2, times.size), 0)
      Child { started, died: started + rng.between(0, longest_run) }
    })
    .sorted_by(child => child.started)

  usual = Habit.all[rng.below(Habit.all.size)]
  period = rng.between(2, 14)
  stops_at = if rng.below(3) == 0 { rng.below(times.size) } else { times.size }
  var children = List<Child>()
  for at, child in unplanned {
    habit = if rng.below(5) == 0 { Habit.all[rng.below(Habit.all.size)] } else { usual }
    next = unplanned.get(at + 1)
    due: Int? = match habit {
      :never_waits => none
      :is_prompt => child.died
      :delays => child.died + period
      :dawdles => child.died + rng.between(1, 12)
      :uses_timer => (child.died + 1).round_up(period)
      :waits_at_start => next?.started
      :waits_at_finish => next?.died
    }

    slip = if rng.below(4) == 0 { rng.between(-2, 2) } else { 0 }
    if due is some(look) and look <= stops_at {
      children.push(Child { ..child, collected: max(look + slip, child.died) })
    } else {
      children.push(child)
    }
  }

  until = if rng.below(4) == 0 { rng.below(times.size) } else { times.size - 1 }
  History { times, children, until }
}

// These include a win for each explanation, and a tie between each pair.
pub fn with_every_tie() -> List<History> {
  // The draws miss two ties, of "in batches" with "never" and with "one behind".
  batch: List<Child> = [
    Child { started: 0, died: 1, collected: 7 },
    Child { started: 0, died: 5, collected: 7 },
  ]
  leaked = Child { started: 0, died: 0 }
  started_then = Child { started: 7, died: 21 }  // It outlasts the watch.
  rare = [leaked, started_then].map(other => History {
    times: List.filled_by(21, look => 100ms * look),
    children: batch + [other, other],
    until: 20,
  })

  List.filled_by(10_000, seed => draw(u32(seed))) + rare
}
