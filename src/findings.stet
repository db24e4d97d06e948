// Works out what a watch showed, for the report and the exit status.
import ./commands { Breakdown, Command, Tally }
import ./explain { Evidence, Verdict }
import ./growth { Growth }
import ./leaks { Leaks }
import ./watch { Parent, Watch }

// What was found about the watch as a whole.
pub data Overview {
  times: [Duration],
  hidden: Int,
  parents: List<(Parent, Leaks)>,  // The worst is first.
  total: leaks.Total,
}

// What was found about one parent.
pub type Findings {
  pub parent: read Parent,
  pub times: [Duration],
  pub tally: Tally,
  pub leak_limit: Duration,
  pub growth: Growth?,
  pub verdict: Verdict,
  evidence: Evidence,
}

pub fn overview_of(watched: Watch, leak_after: Duration? = none) -> Overview {
  parents = worst_first(watched.parents(), watched.times, leak_after)
  total = leaks.total(parents.map(((_, leaked)) => leaked))
  Overview { times: watched.times, hidden: watched.hidden, parents, total }
}

fn worst_first(
  take parents: List<Parent>,
  times: [Duration],
  leak_after: Duration?,
) -> List<(Parent, Leaks)> {
  // No parent is dropped or listed twice.
  claim is_permutation(result.map(entry => entry.0.id), (old parents).map(parent => parent.id))

  var listed = List<(Parent, Leaks)>()
  for parent in take parents {
    leaked = leaks.find(parent.pile, times, leak_after)
    listed.push((parent, leaked))
  }

  listed.sort_by(
    ((parent, leaked)) => (-leaked.children.size, -parent.pile.waiting.size, parent.id.pid)
  )
  listed
}

// Looks can't tell a parent that left its children from one that collected them and exited at once.
pub fn Overview.has_doubtful_exit(self) -> Bool {
  @parents.any(((parent, _)) => {
    parent.pile.departed.any(stay => stay.outcome is :orphaned and stay.has_lingered())
  })
}

// Findings hold copies of a parent's history, so they're made for one parent at a time.
pub fn Overview.for_each_parent(self, visit: fn(Findings)) {
  for (parent, leaked) in @parents { visit(examine(parent, leaked, @times)) }
}

fn examine(parent: Parent, leaked: Leaks, times: [Duration]) -> Findings {
  pile = parent.pile
  tally = Tally {
    starting: pile.starting,
    arrivals: pile.arrivals,
    departures: pile.departed.size,
    final: pile.waiting.size,
    leaks: leaked.children.size,
  }

  measured = growth.measure(parent, times)
  evidence = explain.gather(parent, times)
  verdict = evidence.judge()
  Findings { parent, times, tally, leak_limit: leaked.limit, growth: measured, verdict, evidence }
}

// This is worked out on request, since a brief report needs it only for a parent that leaked.
pub fn Findings.breakdown(self) -> Breakdown {
  commands.break_down(@parent.pile, @times, @leak_limit)
}

// Returns the command with the most leaks, or none if nothing leaked.
pub fn Findings.worst_command(self) -> Text? {
  if @tally.leaks == 0 { none } else { @breakdown().named[0].name }
}

pub fn Findings.growth_of(self, command: Command) -> Growth? {
  growth.measure_part(command.stays, @parent, @times)
}

pub fn Findings.verdict_on(self, command: Command) -> Verdict {
  @evidence.judge_part(command.stays, @verdict)
}
