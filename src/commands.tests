import ./process { Process }
import ./samples { dead, running, watch_of }

// The children of one parent, at looks 6s apart. So those that are left for two looks have leaked.
fn breakdown_of(looks: [List<Process>]) -> Breakdown {
  watched = watch_of(looks.map(children => children + [running(10, 1)]), interval: 6s)
  break_down(watched.parents()[0].pile, watched.times, 5s)
}

fn names_in(looks: [List<Process>]) -> List<Text> {
  breakdown_of(looks).named.map(command => command.name)
}

test "commands go by most leaks, then largest final pile, then name" {
  leaked = dead(11, 10, "e")
  expect names_in([
    [leaked, dead(12, 10, "a")],
    [leaked, dead(13, 10, "c"), dead(14, 10, "b"), dead(15, 10, "d"), dead(16, 10, "d")],
  ]) == ["e", "d", "b", "c", "a"]
}

test "names that print the same are one command" {
  expect names_in([[dead(11, 10, "a\n"), dead(12, 10, "a\u{1b}"), dead(13, 10, "ab")]])
    == ["a\u{fffd}", "ab"]
}

test "only ten commands are named, and a leak takes the place of the last" {
  crowd = List.filled_by(10, at => dead(20 + at, 10, "c{at}"))
  expect breakdown_of([crowd]).others == 0

  leaked = dead(99, 10, "z")
  breakdown = breakdown_of([crowd + [leaked], [leaked]])
  expect breakdown.named.map(command => command.name).join(" ") == "z c0 c1 c2 c3 c4 c5 c6 c7 c8"
  expect breakdown.others == 1
  expect breakdown.rest == Tally { starting: 1, arrivals: 0, departures: 1, final: 0, leaks: 0 }
}
