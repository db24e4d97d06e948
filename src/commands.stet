// Divides a parent's zombies by command.
import printf
import ./leaks
import ./pile { Pile, Stay }

const most_named = 10

pub data Tally { starting: Int, arrivals: Int, departures: Int, final: Int, leaks: Int }

pub data Command { name: Text, tally: Tally, stays: List<Stay> }

pub data Breakdown {
  named: List<Command>,
  others: Int,  // How many more commands there are.
  rest: Tally,  // The sum of those.
}

pub fn break_down(pile: Pile, times: [Duration], limit: Duration) -> Breakdown {
  var named = by_command(pile.stays(), times, limit)
  named.sort_by(command => (-command.tally.leaks, -command.tally.final, command.name[..]))
  others = named.split_off(min(named.size, most_named))
  Breakdown { named, others: others.size, rest: sum_of(others) }
}

fn by_command(stays: [Stay], times: [Duration], limit: Duration) -> List<Command> {
  stays
    .group_by(stay => command_of(stay))
    .map((name, own) => Command { name, tally: tally_of(own, times, limit), stays: own })
}

// It's the name as it's printed, so that no command seems to be listed twice.
fn command_of(stay: Stay) -> Text { printf.replace_control_chars(stay.child.process.name) }

fn tally_of(stays: [Stay], times: [Duration], limit: Duration) -> Tally {
  Tally {
    starting: stays.count(stay => stay.was_there_at_start()),
    arrivals: stays.count(stay => not stay.was_there_at_start()),
    departures: stays.count(stay => stay.outcome is not :waiting),
    final: stays.count(stay => stay.outcome is :waiting),
    leaks: stays.count(stay => leaks.has_leaked(stay, times, limit)),
  }
}

fn sum_of(commands: [Command]) -> Tally {
  Tally {
    starting: commands.sum(command => command.tally.starting),
    arrivals: commands.sum(command => command.tally.arrivals),
    departures: commands.sum(command => command.tally.departures),
    final: commands.sum(command => command.tally.final),
    leaks: commands.sum(command => command.tally.leaks),
  }
}
