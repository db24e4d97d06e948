// Tests that the report accuses a parent of nothing if it collects each child within the interval.
import server/scenarios { set_disk_fault, start_command, wait }
import ./parents { Traffic, collect_unevenly, jobs_of, watch_children }
import ./report { Detail, report_on }
import ./samples { dead, running, server, watch_of }
import ./scenes { during_next_look, put, remove, watch_scene, with_instant_server, with_server }

type WatchLength = Int where 100 <= it <= 3000

fn report_on_child_at_last_look(command_line: Str) -> Text {
  result = watch_scene(command_line, () => {
    wait(1550ms)
    put(dead(11, 10))
    wait(900ms)
    remove(11)
  })

  result.stdout
}

// ---- No mistake is seen ----

test "the report sees no mistake in a parent whose children never linger" {
  expect report_on(watch_of([[server], [server, dead(11, 10)], [server]]))
    .contains("no mistake seen")
}

test "a prompt parent isn't accused because a look was held up" with scenarios {
  with_server(() => {
    put(running(11, 10))
    watcher = start_command("10 --for 6s --every 1s")
    wait(1500ms)
    during_next_look(after_pid: 10, () => {
      wait(1s)
      put(dead(11, 10))
    })

    wait(900ms)
    remove(11)
    expect watcher.wait_for_exit(1m) == 0
    expect watcher.stdout().contains("no mistake seen")
  })
}

test "no child that goes within the interval lingers, wherever and however long a look is held"
    with scenarios {
  with_server(() => {
    for pid in 11..=19 { put(running(pid, 10)) }
    watcher = start_command("10 --for 10s --every 1s")
    wait(50ms)
    set_disk_fault(:stalled("/proc/{each(1, 10, 19)}/stat"))

    // One child after another is a zombie for 0.9s.
    held_until = each(13..=17)
    for pid in 11..=18 {
      if pid == held_until { set_disk_fault(:ok) }
      put(dead(pid, 10))
      wait(900ms)
      remove(pid)
    }

    expect watcher.wait_for_exit(1m) == 0
    expect watcher.stdout().contains("no mistake seen")
  })
}

// ---- Its pile isn't growing ----

test "a prompt parent isn't growing because the last look caught a child" with scenarios {
  with_instant_server(() => {
    expect report_on_child_at_last_look("10 --for 3s --every 1s").lines()[3..] == [
      "server (pid 10)",
      "  Zombies:  0 at the start + 1 arrived - 0 departed = 1 at the end",
      "  Pile:     not watched for long enough to tell whether it's growing",
      "  Verdict:  no mistake seen, since no child was a zombie at two looks in a row",
      "            (a shorter --every would show briefer waits)",
      "  Commands: job: 0 at the start + 1 arrived - 0 departed = 1 at the end",
      "              0 leaked; not watched for long enough to tell whether it's growing",
      "              none lingered",
    ]
    expect report_on_child_at_last_look("10 --for 3s --every 1s --brief").lines()[3..]
      == ["server (pid 10): 1 at the end, 0 leaked; growth unknown; no mistake seen"]
  })
}

test "a worker that's seen at just one look isn't growing, and its exit brings no caution"
    with scenarios {
  with_instant_server(() => {
    result = watch_scene("10 --for 3s --every 1s --brief", () => {
      put(running(20, 10, "worker"))
      put(dead(21, 20))
      wait(100ms)
      for pid in [21, 20] { remove(pid) }
    })

    expect result.stdout.lines()[1..] == [
      "No leaks seen.",
      "",
      "worker (pid 20), which exited at 2.00s: 0 at the end, 0 leaked; growth unknown; no mistake seen",
    ]
  })
}

test "no report says that a parent is growing or up if it collects within the interval" (
  seed: u32,
  length: WatchLength,
) {
  children = collect_unevenly(jobs_of(each(Traffic.all), seed, 3000), seed, 1, 100)
  report = report_on(watch_children(children, length), each(Detail.all))
  expect not report.contains("growing by") and not report.contains("up by")
}
