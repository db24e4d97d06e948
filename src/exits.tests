// Tests of what the report says about a parent that exits.
import server/scenarios { start_command, wait }
import ./histories { History }
import ./model
import ./process { Process }
import ./report { Detail, report_on }
import ./samples { dead, exiting, reborn, running, server, watch_of }
import ./scenes { during_next_look, put, remove, watch_scene, with_instant_server, with_server }
import ./wording { exit_caution, headings, paragraph_on }

// What a look may find in a parent's place after it has begun to exit.
type Remains = nothing | a_zombie | exiting_threads | a_new_process

fn end_process(parent: Process, remains: Remains) {
  match remains {
    :nothing => remove(parent.id.pid)
    :a_zombie => put(Process { ..parent, state: 'Z' })
    :exiting_threads => put(Process { ..parent, state: 'Z', threads: 2, is_exiting: true })
    :a_new_process => put(reborn(Process { ..parent, name: "other" }))
  }
}

// A script's jobs finish at 1s, 1s and 8s. It collects the last at once, and exits after `pause`.
fn run_three_jobs(collects_the_rest: Bool, pause: Duration) {
  put(running(13, 10))
  for pid in [11, 12] { put(dead(pid, 10)) }
  wait(7s)
  remove(13)
  for pid in [11, 12] {
    if collects_the_rest { remove(pid) } else { put(dead(pid, 1)) }
  }

  wait(pause)
  remove(10)
}

// ---- No credit for the children that it left ----

test "the report says when a parent exited, and what it left behind" {
  report = report_on(watch_of([[server, dead(11, 10), dead(12, 10)], [server, dead(12, 10)], []]))
  expect report.contains("server (pid 10), which exited at 0.20s\n")
  expect report.contains("2 at the start + 0 arrived - 2 departed = 0 at the end\n")
  expect report.contains("1 of those departed only when the parent exited\n")
}

test "the history doesn't say that a parent collected what it left behind" {
  expect report_on(watch_of([[server], [server, dead(11, 10)], []]), :with_history)
    .ends_with("job (pid 11): seen dead at 0.10s, there until the parent exited\n")
}

test "a parent that's slow to exit didn't collect the zombies that vanish meanwhile"
    with scenarios {
  with_instant_server(() => {
    for pid in [11, 12] { put(dead(pid, 10)) }
    watcher = start_command("--for 5s --every 1s")
    wait(1500ms)
    put(exiting(10, 1))
    remove(11)
    wait(2s)
    remove(12)
    expect watcher.wait_for_exit(1m) == 0
    expect watcher.stdout() == """
      Watched for 5.00s, in 6 looks.
      No leaks seen.
      {exit_caution}

      server (pid 10), which exited at 2.00s
        Zombies:  2 at the start + 0 arrived - 2 departed = 0 at the end
                  2 of those departed only when the parent exited
        Pile:     not growing
        Verdict:  one explanation fits best, accounting for 2 of the 2 children that lingered
                  * never collects: the oldest was left for at least 1.00s
        Commands: job: 2 at the start + 0 arrived - 2 departed = 0 at the end
                    0 leaked; not growing
                    fits best: never collects (2 of 2)

      """
  })
}

test "a parent that exits at any point in a look gets no credit" with scenarios {
  with_instant_server(() => {
    // A look goes in order of name, so it may see a zombie before the parent, or none at all.
    zombies = [each(11, 24), 21, 22, 23]
    put(running(15, 1))
    put(running(20, 1, "leaker"))
    for pid in zombies { put(dead(pid, 20)) }
    watcher = start_command("--for 5s --every 1s")
    wait(1500ms)

    remains = each(Remains.all)
    are_adopted = each(false, true)
    during_next_look(after_pid: each(10, 15, 20, 21, 22, 23), () => {
      for pid in zombies {
        if are_adopted { put(dead(pid, 1)) } else { remove(pid) }
      }

      end_process(running(20, 1, "leaker"), remains)
    })

    expect watcher.wait_for_exit(1m) == 0
    expect paragraph_on("leaker", watcher.stdout()) == [
      "leaker (pid 20), which exited at 2.00s",
      "  Zombies:  4 at the start + 0 arrived - 4 departed = 0 at the end",
      "            4 of those departed only when the parent exited",
      "  Pile:     not growing",
      "  Verdict:  one explanation fits best, accounting for 4 of the 4 children that lingered",
      "            * never collects: the oldest was left for at least 1.00s",
      "  Commands: job: 4 at the start + 0 arrived - 4 departed = 0 at the end",
      "              0 leaked; not growing",
      "              fits best: never collects (4 of 4)",
    ]
  })
}

test "a parent that collects during a look, and lives on, gets the credit" with scenarios {
  with_instant_server(() => {
    for pid in [11, 12, 13] { put(dead(pid, 10)) }
    watcher = start_command("10 --for 5s --every 1s")
    wait(1500ms)
    during_next_look(
      after_pid: each(1, 10, 11, 12, 13),
      () => for pid in [11, 12, 13] { remove(pid) },
    )

    expect watcher.wait_for_exit(1m) == 0
    expect paragraph_on("server", watcher.stdout()).first_items(3) == [
      "server (pid 10)",
      "  Zombies:  3 at the start + 0 arrived - 3 departed = 0 at the end",
      "  Pile:     shrinking by 32.0 a minute",  // The held look puts the last one at 5.63s.
    ]
  })
}

// ---- Its process ID is reused during a look ----

test "a process that takes a parent's ID during a look isn't given its zombies" with scenarios {
  with_instant_server(() => {
    put(running(20, 1, "leaker"))
    put(dead(11, 20))
    watcher = start_command("--for 3s --every 1s")
    wait(1500ms)
    during_next_look(after_pid: 11, () => {
      remove(11)
      end_process(running(20, 1), :a_new_process)
    })

    expect watcher.wait_for_exit(1m) == 0
    expect headings(watcher.stdout()) == ["leaker (pid 20), which exited at 2.00s"]
  })
}

test "a parent isn't given the zombie of one that takes its ID during a look" with scenarios {
  with_server(() => {
    put(running(11, 1))
    watcher = start_command("--for 3s --every 1s")
    wait(1500ms)
    during_next_look(after_pid: 10, () => {
      end_process(running(10, 1), :a_new_process)
      put(reborn(dead(11, 10)))
    })

    expect watcher.wait_for_exit(1m) == 0
    expect headings(watcher.stdout()) == ["other (pid 10)"]
  })
}

// ---- The caution that it may have collected them unseen ----

test "the report admits that a script may have collected its last children as it exited"
    with scenarios {
  with_instant_server(() => {
    collects_the_rest = each(true, false)
    result = watch_scene("10 --fail-on-leak{each("", " --brief")}", () => {
      run_three_jobs(collects_the_rest, pause: 0s)
    })

    expect result.exit_code == 1
    expect result.stdout.lines()[1..4] == ["Leaks: 2 children, by 1 parent.", exit_caution, ""]
  })
}

test "a script that pauses between collecting and exiting has no leak and no caution"
    with scenarios {
  with_instant_server(() => {
    result = watch_scene("10 --fail-on-leak{each("", " --brief")}", () => {
      run_three_jobs(collects_the_rest: true, pause: 300ms)
    })

    expect result.exit_code == 0
    expect result.stdout.lines()[1..3] == ["No leaks seen.", ""]
  })
}

test "the caution about exits comes once, exactly when some parent left a lingering child" {
  var doubtful_counts = Set<Int>()
  for seed in 0..500 {
    drawn = List.filled_by(1 + seed % 5, at => histories.draw(u32(seed * 5 + at)).slowed(10))
    times = drawn[0].times
    doubtful =
      drawn.count(history => model.exits_with_lingering_child(History { ..history, times }))
    doubtful_counts.add(doubtful)

    watched = histories.watch_together(drawn)
    for detail in Detail.all {
      lines = report_on(watched, detail).lines()
      expect lines.count(line => line == exit_caution) == min(doubtful, 1)
      expect lines[2] == if doubtful > 0 { exit_caution } else { "" }
    }
  }

  expect doubtful_counts.has_all(Set.of([0, 1, 2]))
}

test "the caution about exits comes before the processes left out, even if nothing leaked" {
  look: List<Process> = [server, dead(11, 10)]
  expect report_on(watch_of([look, look, [dead(11, 0)]])).lines()[1..4] == [
    "No leaks seen.",
    exit_caution,
    "Left out 1 process that couldn't be read or had no visible parent.",
  ]
}
