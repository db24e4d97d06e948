import server/scenarios { run_command, wait }
import ./process { Process }
import ./samples { dead, running, watch_of }
import ./scenes { put, watch_scene, with_instant_server }

// The children of one parent, at looks 6s apart. So those that are left for two looks have leaked.
fn breakdown_of(looks: [List<Process>]) -> Breakdown {
  watched = watch_of(looks.map(children => children + [running(10, 1)]), interval: 6s)
  break_down(watched.parents()[0].pile, watched.times, 5s)
}

fn names_in(looks: [List<Process>]) -> List<Text> {
  breakdown_of(looks).named.map(command => command.name)
}

test "commands go by most leaks, then largest final pile, then name" {
  leaked = dead(11, 10, "e")
  expect names_in([
    [leaked, dead(12, 10, "a")],
    [leaked, dead(13, 10, "c"), dead(14, 10, "b"), dead(15, 10, "d"), dead(16, 10, "d")],
  ]) == ["e", "d", "b", "c", "a"]
}

test "names that print the same are one command" {
  expect names_in([[dead(11, 10, "a\n"), dead(12, 10, "a\u{1b}"), dead(13, 10, "ab")]])
    == ["a\u{fffd}", "ab"]
}

test "only ten commands are named, and a leak takes the place of the last" {
  crowd = List.filled_by(10, at => dead(20 + at, 10, "c{at}"))
  expect breakdown_of([crowd]).others == 0

  leaked = dead(99, 10, "z")
  breakdown = breakdown_of([crowd + [leaked], [leaked]])
  expect breakdown.named.map(command => command.name).join(" ") == "z c0 c1 c2 c3 c4 c5 c6 c7 c8"
  expect breakdown.others == 1
  expect breakdown.rest == Tally { starting: 1, arrivals: 0, departures: 1, final: 0, leaks: 0 }
}

test "commands after the tenth share one entry" with scenarios {
  with_instant_server(() => {
    for number in 1..=12 { put(dead(30 - number, 10, "c{number.zero_pad(2)}")) }
    lines = run_command("10 --for 6s").stdout.lines().map(line => "{line.trim()}")
    counts = "1 at the start + 0 arrived - 0 departed = 1 at the end"
    expect lines
        .filter_map(line => line.trim_prefix("Commands: ").strip_suffix(": {counts}"))
        .join(" ")
      == "c01 c02 c03 c04 c05 c06 c07 c08 c09 c10"
    expect lines.last_items(2)
      == ["2 other commands: 2 at the start + 0 arrived - 0 departed = 2 at the end", "2 leaked"]
  })
}

test "a child's command is its name once it's dead" with scenarios {
  with_instant_server(() => {
    put(running(11, 10, "python3"))
    result = watch_scene("10 --for 10s", () => {
      put(running(11, 10, "sleep"))
      wait(1s)
      put(dead(11, 10, "sleep"))
    })

    expect result.stdout.lines().last_items(3) == [
      "  Commands: sleep: 0 at the start + 1 arrived - 0 departed = 1 at the end",
      "              1 leaked; up by 6.0 a minute overall, but no higher than in the first half of the watch",
      "              fits best: never collects (1 of 1), collects one behind (1 of 1)",
    ]
  })
}
