// Tests of --brief.
import server/scenarios { run_command, start_command, wait }
import ./histories
import ./process { Process }
import ./report { report_on }
import ./samples { dead, running, server, watch_of }
import ./scenes { forget_failed_jobs, put, remove, watch_scene, with_instant_server, with_server }
import ./wording { exit_caution, lines_under }

// The worker's children finish at 1s and 6s, and it exits at 8s. The server's finish at 7s and 9s.
fn report_on_two_forgetful_parents(command_line: Str) -> Text {
  put(running(15, 10, "worker"))
  result = watch_scene(command_line, () => {
    put(dead(16, 15))
    wait(5s)
    put(dead(17, 15))
    wait(1s)
    put(dead(18, 10, "sh"))
    wait(1s)
    for pid in 15..=17 { remove(pid) }
    wait(1s)
    put(dead(19, 10, "sh"))
  })

  result.stdout
}

// Works out a parent's brief line from just the text of its paragraph in the full report.
fn abridge_parent(paragraph: Str) -> Text {
  final = lines_under("Zombies", paragraph)[0].split_text("= ").list()[1]
  leaked = if lines_under("Leaked", paragraph) is [line] {
    "{line.cut(' ').0} leaked (worst: {lines_under("Commands", paragraph)[0].cut(':').0})"
  } else {
    "0 leaked"
  }

  trend = lines_under("Pile", paragraph)[0]
    .replace(" overall, but no higher than in the first half of the watch", "")
    .replace("not watched for long enough to tell whether it's growing", "growth unknown")
  best = lines_under("Verdict", paragraph)
    .filter_map(line => "{(try line.strip_prefix("* ")).cut(':').0}")
  verdict = if best.is_empty() { "no mistake seen" } else { best.join(", ") }
  "{paragraph.lines()[0]}: {final}, {leaked}; {trend}; {verdict}\n"
}

fn abridge(full: Str) -> Text {
  if full.ends_with("No uncollected children were seen.\n") { return full }

  paragraphs = full.split_text("\n\n").list()
  "{paragraphs[0]}\n\n{paragraphs[1..].map(abridge_parent).join("")}"
}

// ---- The option ----

test "--brief gives a parent one line, and the same status as the full report" with scenarios {
  with_instant_server(() => {
    (option, status) = each(("", 0), (" --fail-on-leak", 1))
    result = watch_scene("10 --brief --for 10s{option}", forget_failed_jobs)
    expect result.exit_code == status and result.stderr == ""
    expect result.stdout == """
      Watched for 10.00s, in 101 looks.
      Leaks: 3 children, by 1 parent.

      server (pid 10): 3 at the end, 3 leaked (worst: false); up by 18.0 a minute; collects late

      """
  })
}

test "--brief changes nothing if no zombie was seen" with scenarios {
  with_instant_server(() => {
    result = run_command("10 --brief --for 1s")
    expect result == run_command("10 --for 1s")
    expect result.stdout.ends_with("\n\nNo uncollected children were seen.\n")
  })
}

test "refuses --brief with --history, before the watch begins" with scenarios {
  with_server(() => {
    watcher = start_command(each("--brief --history --for 10s", "10 --history --brief"))
    expect watcher.wait_for_exit(1s) == 2
    expect watcher.stdout() == "" and not watcher.stderr().contains("Watching")
    expect watcher.stderr().contains("--brief can't be used with --history")
  })
}

test "--help describes --brief" with scenarios {
  with_server(() => {
    help = run_command("--help").stdout
    expect help.lines().any(line => line.contains("--brief") and line.contains("one line"))
  })
}

// ---- What a line says ----

test "a brief line names every explanation that ties" {
  look: List<Process> = [server, dead(11, 10)]
  expect report_on(watch_of([look, look]), :brief).lines()[3..]
    == ["server (pid 10): 1 at the end, 0 leaked; not growing; never collects, collects one behind"]
}

test "a brief line names the command with the most leaks, and has commas in its counts" {
  zombies = List.filled_by(1500, at => dead(1000 + at, 10, if at < 300 { "awk" } else { "sh" }))
  watched = watch_of(List.filled(61, zombies + [server]))
  expect report_on(watched, :brief).lines()[3..]
    == ["server (pid 10): 1,500 at the end, 1,500 leaked (worst: sh); not growing; never collects"]
}

test "a brief report says what it couldn't see, and no name can forge a line in it" {
  look: List<Process> = [
    running(10, 1, "a\nb"),
    dead(11, 10, "c\n\u{1b}d"),
    dead(12, 10),
    dead(13, 0),
  ]
  expect report_on(watch_of([look, look], interval: 6s), :brief) == """
    Watched for 6.00s, in 2 looks.
    Leaks: 2 children, by 1 parent.
    Left out 1 process that couldn't be read or had no visible parent.

    a\u{fffd}b (pid 10): 2 at the end, 2 leaked (worst: c\u{fffd}\u{fffd}d); not growing; never collects

    """
}

test "a brief line accuses a prompt parent of nothing" with scenarios {
  with_instant_server(() => {
    result = watch_scene("10 --brief --for 5s", () => {
      wait(1s)
      put(dead(11, 10))
      wait(100ms)
      remove(11)
    })

    expect result.stdout.lines()[3..]
      == ["server (pid 10): 0 at the end, 0 leaked; not growing; no mistake seen"]
  })
}

test "after just one look, a brief line's growth is unknown" with scenarios {
  with_instant_server(() => {
    for pid in [11, 12] { put(dead(pid, 10)) }
    watcher = start_command("10 --brief --every 10s")
    wait(1s)
    watcher.signal(:int)
    expect watcher.wait_for_exit(1s) == 0
    expect watcher.stdout().lines()[3..]
      == ["server (pid 10): 2 at the end, 0 leaked; growth unknown; no mistake seen"]
  })
}

// ---- The lines' order, and their agreement with the full report ----

test "a worker that leaked and exited has the first brief line" with scenarios {
  with_instant_server(() => {
    expect report_on_two_forgetful_parents("10 --brief --for 10s").lines()[1..] == [
      "Leaks: 1 child, by 1 parent.",
      exit_caution,
      "",
      "worker (pid 15), which exited at 8.00s: 0 at the end, 1 leaked (worst: job); growing by 15.2 a minute; never collects",
      "server (pid 10): 2 at the end, 0 leaked; growing by 12.0 a minute; never collects",
    ]
  })
}

test "--leak-after changes the brief lines' leaks, and so their order" with scenarios {
  with_instant_server(() => {
    report = report_on_two_forgetful_parents("10 --brief --for 10s --leak-after 500ms")
    expect report.lines()[1..] == [
      "Leaks: 4 children, by 2 parents.",
      exit_caution,
      "",
      "server (pid 10): 2 at the end, 2 leaked (worst: sh); growing by 12.0 a minute; never collects",
      "worker (pid 15), which exited at 8.00s: 0 at the end, 2 leaked (worst: job); growing by 15.2 a minute; never collects",
    ]
  })
}

test "the brief report has the full one's parents, order and numbers, with each kind of line" {
  set_time_limit(120s)
  var printed = ""
  for seed in 0..500 {
    drawn = List.filled_by(1 + seed % 5, at => {
      histories.draw(u32(seed * 5 + at)).slowed(10).with_commands([1, 3, 12][seed % 3])
    })

    watched = histories.watch_together(drawn)
    leak_after: Duration? = if seed % 2 == 0 { none } else { 2s }
    brief = report_on(watched, :brief, leak_after)
    expect brief == abridge(report_on(watched, :full, leak_after))
    printed.add(brief)
  }

  kinds = [
    "No uncollected children",
    "which exited at",
    " 0 leaked; ",
    "(worst: c1)",
    "(worst: c3)",
    "; growing by",
    "; up by",
    "; not growing",
    "; shrinking by",
    "; growth unknown",
    "; no mistake seen\n",
    "; never collects\n",
    "; collects late\n",
    "; collects in batches\n",
    "; collects one behind\n",
    "; never collects, collects",
    "; collects late, collects",
  ]
  expect kinds.filter(kind => not printed.contains(kind)) == []
}
