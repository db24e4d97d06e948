// These tests run the real main on a simulated machine, whose /proc they change as it watches.
import server/scenarios { CommandResult, main_host, run_command, start_command, wait }
import ./samples { dead, exiting, headless, running }
import ./scenes { forget_failed_jobs, put, remove, watch_scene, with_instant_server, with_server }
import ./wording { paragraph_on, parents_and_leaks }

test "reports on the named process when the time is up" with scenarios {
  with_instant_server(() => {
    put(dead(11, 10))
    put(headless(12, 10))
    put(dead(20, 1))
    watcher = start_command("10 --for 3s --every 1s")
    wait(1500ms)
    put(dead(13, 10))
    expect watcher.wait_for_exit(1m) == 0
    expect watcher.stdout() == """
      Watched for 3.00s, in 4 looks.
      No leaks seen.

      server (pid 10)
        Zombies:  1 at the start + 1 arrived - 0 departed = 2 at the end
        Pile:     growing by 20.0 a minute
        Verdict:  one explanation fits best, accounting for 2 of the 2 children that lingered
                  * never collects: the oldest was left for at least 3.00s
        Commands: job: 1 at the start + 1 arrived - 0 departed = 2 at the end
                    0 leaked; growing by 20.0 a minute
                    fits best: never collects (2 of 2)

      """
  })
}

test "watches the whole machine until it's told to stop" with scenarios {
  with_server(() => {
    put(dead(11, 10))
    put(dead(20, 1))
    watcher = start_command("")
    expect watcher.wait_for_exit(5s) is none
    watcher.signal(each(:int, :term))
    expect watcher.wait_for_exit(1s) == 0
    expect watcher.stderr() == "Watching. Press Ctrl-C for the report.\n"
    expect watcher.stdout().contains("init (pid 1)")
      and watcher.stdout().contains("server (pid 10)")
  })
}

test "stops when the last of the named processes exits" with scenarios {
  with_server(() => {
    put(running(30, 1))
    watcher = start_command("10 30")
    wait(1s)
    remove(10)
    expect watcher.wait_for_exit(1s) is none
    put(dead(30, 1))
    expect watcher.wait_for_exit(1s) == 0
    expect watcher.stdout().ends_with("No uncollected children were seen.\n")
  })
}

test "a long interval doesn't end the watch early, which would hide a leak" with scenarios {
  with_instant_server(() => {
    put(dead(11, 10))
    (options, opening) = each(
      ("--for 6s --every 4s", "Watched for 8.00s, in 3 looks."),
      ("--for 10s --every 20s", "Watched for 20.00s, in 2 looks."),
      ("--for 10s", "Watched for 10.00s, in 101 looks."),
    )

    result = run_command("10 {options} --fail-on-leak")
    expect result.stdout.lines()[..2] == [opening, "Leaks: 1 child, by 1 parent."]
    expect result.exit_code == 1
  })
}

test "a watch ends with the first look that begins at or after --for" with scenarios {
  with_instant_server(() => {
    length = each(1, 10, 11, 14, 19, 20, 21)
    interval = each(3, 7, 10, 50)
    pauses = length.ceil_div(interval)
    expect run_command("10 --for {length}s --every {interval}s").stdout.lines()[0]
      == "Watched for {pauses * interval}.00s, in {pauses + 1} looks."
  })
}

test "a signal, or the exit of the named process, ends a watch before --for" with scenarios {
  with_instant_server(() => {
    watcher = start_command("10 --for 1m --every 4s")
    wait(5s)
    is_signaled = each(true, false)
    if is_signaled { watcher.signal(:term) } else { remove(10) }
    expect watcher.wait_for_exit(4s) == 0
    expect watcher.stdout().lines()[0]
      == if is_signaled {
        "Watched for 4.00s, in 2 looks."
      } else {
        "Watched for 8.00s, in 3 looks."
      }
  })
}

test "refuses a process that isn't running" with scenarios {
  with_server(() => {
    put(dead(11, 10))
    put(exiting(12, 10))
    pid = each(11, 12, 99)
    expect run_command("10 {pid}") == CommandResult {
      exit_code: 2,
      stderr: "uncollected: can't see a running process with ID {pid}\n",
    }
  })
}

test "refuses a wrong command line" with scenarios {
  with_server(() => {
    result = run_command(each("0", "server", "--every 0s", "--for 0s", "--for soon"))
    expect result.exit_code == 2 and result.stdout == ""
  })
}

test "says so if there's no /proc" with scenarios {
  scenarios.run(main, autostart: false, () => {
    expect run_command("")
      == CommandResult { exit_code: 2, stderr: "uncollected: \"/proc\": no such file or folder\n" }
  })
}

test "--history lists each child" with scenarios {
  with_instant_server(() => {
    put(dead(11, 10))
    watcher = start_command("--for 2s --every 1s --history")
    wait(500ms)
    put(dead(12, 10))
    wait(1s)
    remove(11)
    expect watcher.wait_for_exit(1m) == 0
    expect watcher.stdout().lines().last_items(2) == [
      "  History:  job (pid 11): already dead, gone at 2.00s",
      "            job (pid 12): seen dead at 1.00s, still there",
    ]
  })
}

test "says how many processes it wasn't allowed to read" with scenarios {
  with_server(() => {
    put(dead(11, 10))
    main_host().edit_disk(disk => disk.denied = ["/proc/11/stat"])
    expect run_command(each("--for 1s", "10 --for 1s")).stdout.lines()[1..3]
      == ["No leaks seen.", "Left out 1 process that couldn't be read or had no visible parent."]
  })
}

test "a late parent's leaks are reported, and change the status only with --fail-on-leak"
    with scenarios {
  with_instant_server(() => {
    (command_line, status) = each(("10 --for 10s", 0), ("10 --for 10s --fail-on-leak", 1))
    result = watch_scene(command_line, forget_failed_jobs)
    expect result.exit_code == status and result.stderr == ""
    expect result.stdout == """
      Watched for 10.00s, in 101 looks.
      Leaks: 3 children, by 1 parent.

      server (pid 10)
        Zombies:  0 at the start + 9 arrived - 6 departed = 3 at the end
        Pile:     up by 18.0 a minute overall, but no higher than in the first half of the watch
        Verdict:  one explanation fits best, accounting for 6 of the 9 children that lingered
                  * collects late: about 0.40s after each child finishes
        Weaker:   never collects (3)
        Leaked:   3 children, each left for more than 5.00s
        Commands: false: 0 at the start + 3 arrived - 0 departed = 3 at the end
                    3 leaked; up by 18.0 a minute overall, but no higher than in the first half of the watch
                    fits best: never collects (3 of 3)
                  true: 0 at the start + 6 arrived - 6 departed = 0 at the end
                    0 leaked; not growing
                    fits best: collects late (6 of 6)

      """
  })
}

fn collect_one_slowly_and_leave_another() {
  put(dead(11, 10))
  wait(2s)
  put(dead(12, 10))
  wait(2s)
  remove(11)
}

test "a slow parent has twice its longest wait before a child has leaked" with scenarios {
  with_instant_server(() => {
    result = watch_scene("10 --for 10s --fail-on-leak", collect_one_slowly_and_leave_another)
    expect result.exit_code == 0
    expect result.stdout.lines()[1] == "No leaks seen." and not result.stdout.contains("Leaked")
  })
}

test "--leak-after replaces a slow parent's limit" with scenarios {
  with_instant_server(() => {
    result = watch_scene(
      "10 --for 10s --fail-on-leak --leak-after 2s",
      collect_one_slowly_and_leave_another,
    )
    expect result.exit_code == 1
    expect result.stdout.lines()[1] == "Leaks: 1 child, by 1 parent."
    expect result.stdout.contains("  Leaked:   1 child, each left for more than 2.00s\n")
  })
}

test "a child that's already dead has leaked at 6s, and not at 5s" with scenarios {
  with_instant_server(() => {
    put(dead(11, 10, "sh"))
    (length, total) = each((5s, "No leaks seen."), (6s, "Leaks: 1 child, by 1 parent."))
    report = run_command("10 --every 1s --for {length}").stdout
    expect report.lines()[1] == total
    expect report.contains("  Commands: sh: ")
    expect report.ends_with(" fits best: never collects (1 of 1), collects one behind (1 of 1)\n")
  })
}

fn report_on_adopted_zombie(length: Duration) -> Text {
  put(running(20, 10, "worker"))
  result = watch_scene("10 --for {length}", () => {
    put(dead(21, 20))
    wait(7s)
    remove(20)
    put(dead(21, 10))
  })

  result.stdout
}

test "a worker's leak still counts after it has exited" with scenarios {
  with_instant_server(() => {
    report = report_on_adopted_zombie(10s)
    expect parents_and_leaks(report) == [
      "Leaks: 1 child, by 1 parent.",
      "worker (pid 20), which exited at 8.00s",
      "  Leaked:   1 child, each left for more than 5.00s",
      "server (pid 10)",
    ]
    expect paragraph_on("worker", report)[1]
      == "  Zombies:  0 at the start + 1 arrived - 1 departed = 0 at the end"
  })
}

test "a server that adopts a leaked zombie can leak it too" with scenarios {
  with_instant_server(() => {
    report = report_on_adopted_zombie(15s)
    expect parents_and_leaks(report) == [
      "Leaks: 1 child, by 2 parents.",
      "server (pid 10)",
      "  Leaked:   1 child, each left for more than 5.00s",
      "worker (pid 20), which exited at 8.00s",
      "  Leaked:   1 child, each left for more than 5.00s",
    ]
  })
}

test "a child with a running thread never leaks" with scenarios {
  with_instant_server(() => {
    put(headless(11, 10))
    expect run_command("10 --for 3s --leak-after 1s --fail-on-leak") == CommandResult {
      exit_code: 0,
      stdout: "Watched for 3.00s, in 31 looks.\nNo leaks seen.\n\nNo uncollected children were seen.\n",
    }
  })
}

test "refuses a wrong --leak-after" with scenarios {
  with_server(() => {
    put(dead(11, 10))
    result = run_command("--for 6s --fail-on-leak --leak-after {each("0s", "-1s", "soon")}")
    expect result.exit_code == 2 and result.stdout == ""
    expect result.stderr.contains("--leak-after")
  })
}

test "losing sight of /proc outranks a leak" with scenarios {
  with_instant_server(() => {
    put(dead(11, 10))
    result = watch_scene("--for 3s --leak-after 100ms --fail-on-leak", () => {
      main_host().edit_disk(disk => disk.denied = ["/proc"])
    })

    expect result.exit_code == 2 and result.stdout == ""
  })
}

test "commands after the tenth share one entry" with scenarios {
  with_instant_server(() => {
    for number in 1..=12 { put(dead(30 - number, 10, "c{number.zero_pad(2)}")) }
    lines = run_command("10 --for 6s").stdout.lines().map(line => "{line.trim()}")
    counts = "1 at the start + 0 arrived - 0 departed = 1 at the end"
    expect lines
        .filter_map(line => line.trim_prefix("Commands: ").strip_suffix(": {counts}"))
        .join(" ")
      == "c01 c02 c03 c04 c05 c06 c07 c08 c09 c10"
    expect lines.last_items(2)
      == ["2 other commands: 2 at the start + 0 arrived - 0 departed = 2 at the end", "2 leaked"]
  })
}

test "a child's command is its name once it's dead" with scenarios {
  with_instant_server(() => {
    put(running(11, 10, "python3"))
    result = watch_scene("10 --for 10s", () => {
      put(running(11, 10, "sleep"))
      wait(1s)
      put(dead(11, 10, "sleep"))
    })

    expect result.stdout.lines().last_items(3) == [
      "  Commands: sleep: 0 at the start + 1 arrived - 0 departed = 1 at the end",
      "              1 leaked; up by 6.0 a minute overall, but no higher than in the first half of the watch",
      "              fits best: never collects (1 of 1), collects one behind (1 of 1)",
    ]
  })
}

test "a server that goes into the background ends the watch, and passes --fail-on-leak"
    with scenarios {
  with_instant_server(() => {
    put(running(20, 10, "daemon"))
    result = watch_scene("10 --for 30s --fail-on-leak --brief", () => {
      for pid in [21, 22] { put(dead(pid, 20)) }
      wait(1s)
      remove(10)
      put(running(20, 1, "daemon"))
    })

    expect result.exit_code == 0
    expect result.stdout.lines() == [
      "Watched for 2.00s, in 21 looks.",
      "No leaks seen.",
      "",
      "daemon (pid 20): 2 at the end, 0 leaked; up by 60.0 a minute; never collects",
    ]
  })
}

test "an orphan that's left under init is seen only if init is watched" with scenarios {
  with_instant_server(() => {
    put(running(20, 10, "sh"))
    put(running(21, 20, "sleep"))
    (pid, status, line) = each(
      ("10 ", 0, "No uncollected children were seen."),
      (
        "",
        1,
        "init (pid 1): 1 at the end, 1 leaked (worst: sleep); up by 6.0 a minute; never collects, collects one behind",
      ),
    )

    result = watch_scene("{pid}--for 10s --fail-on-leak --brief", () => {
      remove(20)
      put(running(21, 1, "sleep"))
      wait(1s)
      put(dead(21, 1, "sleep"))
    })

    expect result.exit_code == status
    expect result.stdout.lines()[3..] == [line]
  })
}

test "a parent that's named twice, and is under another that's named, is counted once"
    with scenarios {
  with_instant_server(() => {
    put(running(20, 10, "worker"))
    for pid in [21, 22] { put(dead(pid, 20)) }
    expect run_command("10 20 20 --for 6s --brief").stdout.lines()[1..] == [
      "Leaks: 2 children, by 1 parent.",
      "",
      "worker (pid 20): 2 at the end, 2 leaked (worst: job); not growing; never collects",
    ]
  })
}
