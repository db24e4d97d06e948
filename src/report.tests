import ./samples { dead, running, watch_of }

const server = running(10, 1)

test "the largest pile comes first" {
  worker = running(20, 10, "worker")
  report = render(watch_of([[server, worker, dead(11, 10), dead(21, 20), dead(22, 20)]]))
  expect report.lines().filter(line => line.contains("(pid"))
    == ["worker (pid 20)", "server (pid 10)"]
}

test "says when a parent exited, and what it left behind" {
  report = render(watch_of([[server, dead(11, 10), dead(12, 10)], [server, dead(12, 10)], []]))
  expect report.contains("server (pid 10), which exited at 0.20s\n")
  expect report.contains("2 at the start + 0 arrived - 2 departed = 0 at the end\n")
  expect report.contains("1 of those departed only when the parent exited\n")
}

test "a process's name can't forge a line or control the terminal" {
  report = render(watch_of([[running(10, 1, "a\n\u{1b}[2Jb"), dead(11, 10)]]))
  expect report.contains("a\u{fffd}\u{fffd}[2Jb (pid 10)\n")
}

test "says what it couldn't see" {
  expect render(watch_of([[dead(11, 0)]])) == """
    Watched for 0.00s, in 1 look.
    Left out 1 process that couldn't be read or had no visible parent.

    No uncollected children were seen.

    """
}

test "gives a rate in a unit that suits it" {
  expect describe_growth(Growth { change: 5, over: 30s, trend: :growing })
    == "growing by 10.0 a minute"
  expect describe_growth(Growth { change: -3, over: 2h, trend: :shrinking })
    == "shrinking by 1.5 an hour"
  expect describe_growth(Growth { change: 1, over: 48h, trend: :level })
    == "up by 0.5 a day overall, but no higher than in the first half of the watch"
}

test "shows every explanation that ties, and then the weaker ones" {
  never_fit = explain.Fit { explanation: :never_collects(4s), children: 2 }
  late_fit = explain.Fit { explanation: :late(300ms), children: 2 }
  expect describe_verdict(Verdict { lingered: 4, best: [never_fit, late_fit], others: [] }).lines()
    == [
      "  Verdict:  2 explanations fit equally well, each accounting for 2 of the 4 children that lingered",
      "            * never collects: the oldest was left for at least 4.00s",
      "            * collects late: about 0.30s after each child finishes",
    ]

  weaker = explain.Fit { ..late_fit, children: 1 }
  expect describe_verdict(Verdict { lingered: 3, best: [never_fit], others: [weaker] })
    .ends_with("  Weaker:   collects late (1)\n")
}

test "a parent whose children never linger is accused of nothing" {
  expect render(watch_of([[server], [server, dead(11, 10)], [server]])).contains("no mistake seen")
}

expect describe(:in_batches(5, 2s)) == "collects in batches: about 5 at a time, every 2.00s or so"
expect describe(:in_batches(5, none)) == "collects in batches: 5 at once, in the only batch seen"

expect describe(:one_behind([:start, :finish]))
  == "collects one behind: a child waits until another starts or finishes"

expect describe(:late_unevenly(300ms, 2s))
  == "collects late: children were seen waiting from 0.30s to 2.00s"

test "the history doesn't say that a parent collected what it left behind" {
  expect render(watch_of([[server], [server, dead(11, 10)], []]), with_history: true)
    .ends_with("job (pid 11): seen dead at 0.10s, there until the parent exited\n")
}

expect describe(:late(4ms)) == "collects late: about 0.004s after each child finishes"
