// Tests of the command line, and of what's watched and for how long.
import server/scenarios { CommandResult, main_host, run_command, start_command, wait }
import ./samples { dead, exiting, headless, running }
import ./scenes { put, remove, watch_scene, with_instant_server, with_server }

// ---- The report ----

test "reports on the named process when the time is up" with scenarios {
  with_instant_server(() => {
    put(dead(11, 10))
    put(headless(12, 10))
    put(dead(20, 1))
    watcher = start_command("10 --for 3s --every 1s")
    wait(1500ms)
    put(dead(13, 10))
    expect watcher.wait_for_exit(1m) == 0
    expect watcher.stdout() == """
      Watched for 3.00s, in 4 looks.
      No leaks seen.

      server (pid 10)
        Zombies:  1 at the start + 1 arrived - 0 departed = 2 at the end
        Pile:     growing by 20.0 a minute
        Verdict:  one explanation fits best, accounting for 2 of the 2 children that lingered
                  * never collects: the oldest was left for at least 3.00s
        Commands: job: 1 at the start + 1 arrived - 0 departed = 2 at the end
                    0 leaked; growing by 20.0 a minute
                    fits best: never collects (2 of 2)

      """
  })
}

test "--history lists each child" with scenarios {
  with_instant_server(() => {
    put(dead(11, 10))
    watcher = start_command("--for 2s --every 1s --history")
    wait(500ms)
    put(dead(12, 10))
    wait(1s)
    remove(11)
    expect watcher.wait_for_exit(1m) == 0
    expect watcher.stdout().lines().last_items(2) == [
      "  History:  job (pid 11): already dead, gone at 2.00s",
      "            job (pid 12): seen dead at 1.00s, still there",
    ]
  })
}

test "says how many processes it wasn't allowed to read" with scenarios {
  with_server(() => {
    put(dead(11, 10))
    main_host().edit_disk(disk => disk.denied = ["/proc/11/stat"])
    expect run_command(each("--for 1s", "10 --for 1s")).stdout.lines()[1..3]
      == ["No leaks seen.", "Left out 1 process that couldn't be read or had no visible parent."]
  })
}

// ---- Which processes are watched ----

test "watches the whole machine until it's told to stop" with scenarios {
  with_server(() => {
    put(dead(11, 10))
    put(dead(20, 1))
    watcher = start_command("")
    expect watcher.wait_for_exit(5s) is none
    watcher.signal(each(:int, :term))
    expect watcher.wait_for_exit(1s) == 0
    expect watcher.stderr() == "Watching. Press Ctrl-C for the report.\n"
    expect watcher.stdout().contains("init (pid 1)")
      and watcher.stdout().contains("server (pid 10)")
  })
}

test "a parent that's named twice, and is under another that's named, is counted once"
    with scenarios {
  with_instant_server(() => {
    put(running(20, 10, "worker"))
    for pid in [21, 22] { put(dead(pid, 20)) }
    expect run_command("10 20 20 --for 6s --brief").stdout.lines()[1..] == [
      "Leaks: 2 children, by 1 parent.",
      "",
      "worker (pid 20): 2 at the end, 2 leaked (worst: job); not growing; never collects",
    ]
  })
}

test "an orphan that's left under init is seen only if init is watched" with scenarios {
  with_instant_server(() => {
    put(running(20, 10, "sh"))
    put(running(21, 20, "sleep"))
    (pid, status, line) = each(
      ("10 ", 0, "No uncollected children were seen."),
      (
        "",
        1,
        "init (pid 1): 1 at the end, 1 leaked (worst: sleep); up by 6.0 a minute; never collects, collects one behind",
      ),
    )

    result = watch_scene("{pid}--for 10s --fail-on-leak --brief", () => {
      remove(20)
      put(running(21, 1, "sleep"))
      wait(1s)
      put(dead(21, 1, "sleep"))
    })

    expect result.exit_code == status
    expect result.stdout.lines()[3..] == [line]
  })
}

// ---- How long a watch lasts ----

test "a watch ends with the first look that begins at or after --for" with scenarios {
  with_instant_server(() => {
    length = each(1, 10, 11, 14, 19, 20, 21)
    interval = each(3, 7, 10, 50)
    pauses = length.ceil_div(interval)
    expect run_command("10 --for {length}s --every {interval}s").stdout.lines()[0]
      == "Watched for {pauses * interval}.00s, in {pauses + 1} looks."
  })
}

test "a long interval doesn't end the watch early, which would hide a leak" with scenarios {
  with_instant_server(() => {
    put(dead(11, 10))
    (options, opening) = each(
      ("--for 6s --every 4s", "Watched for 8.00s, in 3 looks."),
      ("--for 10s --every 20s", "Watched for 20.00s, in 2 looks."),
      ("--for 10s", "Watched for 10.00s, in 101 looks."),
    )

    result = run_command("10 {options} --fail-on-leak")
    expect result.stdout.lines()[..2] == [opening, "Leaks: 1 child, by 1 parent."]
    expect result.exit_code == 1
  })
}

test "stops when the last of the named processes exits" with scenarios {
  with_server(() => {
    put(running(30, 1))
    watcher = start_command("10 30")
    wait(1s)
    remove(10)
    expect watcher.wait_for_exit(1s) is none
    put(dead(30, 1))
    expect watcher.wait_for_exit(1s) == 0
    expect watcher.stdout().ends_with("No uncollected children were seen.\n")
  })
}

test "a signal, or the exit of the named process, ends a watch before --for" with scenarios {
  with_instant_server(() => {
    watcher = start_command("10 --for 1m --every 4s")
    wait(5s)
    is_signaled = each(true, false)
    if is_signaled { watcher.signal(:term) } else { remove(10) }
    expect watcher.wait_for_exit(4s) == 0
    expect watcher.stdout().lines()[0]
      == if is_signaled {
        "Watched for 4.00s, in 2 looks."
      } else {
        "Watched for 8.00s, in 3 looks."
      }
  })
}

test "a server that goes into the background ends the watch, and passes --fail-on-leak"
    with scenarios {
  with_instant_server(() => {
    put(running(20, 10, "daemon"))
    result = watch_scene("10 --for 30s --fail-on-leak --brief", () => {
      for pid in [21, 22] { put(dead(pid, 20)) }
      wait(1s)
      remove(10)
      put(running(20, 1, "daemon"))
    })

    expect result.exit_code == 0
    expect result.stdout.lines() == [
      "Watched for 2.00s, in 21 looks.",
      "No leaks seen.",
      "",
      "daemon (pid 20): 2 at the end, 0 leaked; up by 60.0 a minute; never collects",
    ]
  })
}

// ---- Failures ----

test "refuses a wrong command line" with scenarios {
  with_server(() => {
    result = run_command(each("0", "server", "--every 0s", "--for 0s", "--for soon"))
    expect result.exit_code == 2 and result.stdout == ""
  })
}

test "refuses a wrong --leak-after" with scenarios {
  with_server(() => {
    put(dead(11, 10))
    result = run_command("--for 6s --fail-on-leak --leak-after {each("0s", "-1s", "soon")}")
    expect result.exit_code == 2 and result.stdout == ""
    expect result.stderr.contains("--leak-after")
  })
}

test "refuses a process that isn't running" with scenarios {
  with_server(() => {
    put(dead(11, 10))
    put(exiting(12, 10))
    pid = each(11, 12, 99)
    expect run_command("10 {pid}") == CommandResult {
      exit_code: 2,
      stderr: "uncollected: can't see a running process with ID {pid}\n",
    }
  })
}

test "says so if there's no /proc" with scenarios {
  scenarios.run(main, autostart: false, () => {
    expect run_command("")
      == CommandResult { exit_code: 2, stderr: "uncollected: \"/proc\": no such file or folder\n" }
  })
}

test "losing sight of /proc outranks a leak" with scenarios {
  with_instant_server(() => {
    put(dead(11, 10))
    result = watch_scene("--for 3s --leak-after 100ms --fail-on-leak", () => {
      main_host().edit_disk(disk => disk.denied = ["/proc"])
    })

    expect result.exit_code == 2 and result.stdout == ""
  })
}
