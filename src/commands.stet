// Divides a parent's zombies by command.
import printf
import ./leaks
import ./pile { Pile, Stay }

const most_named = 10

// The counts for a command, or for a whole parent.
pub data Tally { starting: Int, arrivals: Int, departures: Int, final: Int, leaks: Int }

pub data Command { name: Text, tally: Tally, stays: List<Stay> }

pub data Breakdown {
  named: List<Command>,
  others: Int,  // How many more commands there are.
  rest: Tally,  // The sum of those.
}

spec fn Tally.balances(self) -> Bool { @starting + @arrivals - @departures == @final }

spec fn Breakdown.total(self, term: fn(Tally) -> Int) -> Int {
  @named.sum(command => term(command.tally)) + term(@rest)
}

spec fn Breakdown.has_worst_first(self) -> Bool {
  @total(tally => tally.leaks) == 0
    or @named.first() is some(worst)
      and worst.tally.leaks > 0
      and every command in @named { command.tally.leaks <= worst.tally.leaks }
}

pub fn break_down(pile: Pile, times: [Duration], limit: Duration) -> Breakdown {
  // The entries add up to the parent's own counts, and each one balances.
  claim result.total(tally => tally.starting) == pile.starting
  claim result.total(tally => tally.arrivals) == pile.arrivals
  claim result.total(tally => tally.departures) == pile.departed.size
  claim result.total(tally => tally.final) == pile.waiting.size
  claim result.total(tally => tally.leaks)
    == (pile.departed + pile.waiting.values()).count(stay => leaks.is_left_past(stay, times, limit))
  claim result.rest.balances() and every command in result.named { command.tally.balances() }

  // A command that leaks is never left unnamed to make room for one that doesn't.
  claim result.rest.leaks == 0
    or result.named.size == 10 and every command in result.named { command.tally.leaks > 0 }

  // The first, which a brief report calls the worst, has the most leaks, and one if any has.
  claim result.has_worst_first()

  name_the_worst(by_command(pile.stays(), times, limit))
}

fn name_the_worst(take commands: List<Command>) -> Breakdown {
  proved require every command in commands { command.tally.balances() and command.tally.leaks >= 0 }
  claim result.total(tally => tally.starting)
    == (old commands).sum(command => command.tally.starting)
  claim result.total(tally => tally.arrivals)
    == (old commands).sum(command => command.tally.arrivals)
  claim result.total(tally => tally.departures)
    == (old commands).sum(command => command.tally.departures)
  claim result.total(tally => tally.final) == (old commands).sum(command => command.tally.final)
  claim result.total(tally => tally.leaks) == (old commands).sum(command => command.tally.leaks)
  claim result.rest.balances() and every command in result.named { command.tally.balances() }
  claim result.rest.leaks == 0
    or result.named.size == 10 and every command in result.named { command.tally.leaks > 0 }
  claim result.has_worst_first()

  commands.sort_by(command => (-command.tally.leaks, -command.tally.final, command.name[..]))
  prove every later in 0..commands.size {
    every earlier in 0..later { commands[earlier].tally.leaks >= commands[later].tally.leaks }
  }

  spec sorted = commands
  others = commands.split_off(min(commands.size, most_named))
  prove sorted == commands + others
  prove every other in others {
    every command in commands { command.tally.leaks >= other.tally.leaks }
  }

  Breakdown { named: commands, others: others.size, rest: sum_of(others) }
}

fn by_command(stays: [Stay], times: [Duration], limit: Duration) -> List<Command> {
  claim result.sum(command => command.tally.starting) == stays.count(stay => stay.first_seen == 0)
  claim result.sum(command => command.tally.arrivals) == stays.count(stay => stay.first_seen != 0)
  claim result.sum(command => command.tally.departures)
    == stays.count(stay => stay.outcome is not :waiting)
  claim result.sum(command => command.tally.final) == stays.count(stay => stay.outcome is :waiting)
  claim result.sum(command => command.tally.leaks)
    == stays.count(stay => leaks.is_left_past(stay, times, limit))
  claim every command in result { command.tally.balances() and command.tally.leaks >= 0 }

  groups = stays.group_by(stay => command_of(stay))
  proof count_by_groups(stays, stay => command_of(stay), groups, stay => stay.first_seen == 0)
  proof count_by_groups(stays, stay => command_of(stay), groups, stay => stay.first_seen != 0)
  proof count_by_groups(
    stays,
    stay => command_of(stay),
    groups,
    stay => stay.outcome is not :waiting,
  )
  proof count_by_groups(stays, stay => command_of(stay), groups, stay => stay.outcome is :waiting)
  proof count_by_groups(
    stays,
    stay => command_of(stay),
    groups,
    stay => leaks.is_left_past(stay, times, limit),
  )
  commands =
    groups.map((name, own) => Command { name, tally: tally_of(own, times, limit), stays: own })
  prove commands.map(command => command.tally.leaks) == groups.entry_list()
    .map(entry => entry.value.count(stay => leaks.is_left_past(stay, times, limit)))
  commands
}

proof fn count_by_groups(
  stays: [Stay],
  key: fn(Stay) -> Text,
  groups: Map<Text, List<Stay>>,
  passes: fn(Stay) -> Bool,
) {
  require every stay in stays { groups.has(key(stay)) }
  require every name, own in groups { identical(own, stays.filter(stay => key(stay) == name)) }
  claim groups.entry_list().sum(entry => entry.value.count(passes)) == stays.count(passes)

  sum_by_groups(stays, key, groups, stay => Int(passes(stay)))
}

// It's the name as it's printed, so that no command seems to be listed twice.
fn command_of(stay: Stay) -> Text { printf.replace_control_chars(stay.child.process.name) }

fn tally_of(stays: [Stay], times: [Duration], limit: Duration) -> Tally {
  claim result.balances()
  claim result.leaks == stays.count(stay => leaks.is_left_past(stay, times, limit))

  Tally {
    starting: stays.count(stay => stay.was_there_at_start()),
    arrivals: stays.count(stay => not stay.was_there_at_start()),
    departures: stays.count(stay => stay.outcome is not :waiting),
    final: stays.count(stay => stay.outcome is :waiting),
    leaks: stays.count(stay => leaks.has_leaked(stay, times, limit)),
  }
}

fn sum_of(commands: [Command]) -> Tally {
  claim if commands.all(command => command.tally.balances()) { result.balances() }

  Tally {
    starting: commands.sum(command => command.tally.starting),
    arrivals: commands.sum(command => command.tally.arrivals),
    departures: commands.sum(command => command.tally.departures),
    final: commands.sum(command => command.tally.final),
    leaks: commands.sum(command => command.tally.leaks),
  }
}
