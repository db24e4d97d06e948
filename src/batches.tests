import server/scenarios { start_command, wait }
import ./parents {
  collect_after, collect_at_threshold, collect_every, collect_unevenly, jobs, jobs_at,
  watch_children,
}
import ./report { report_on }
import ./samples { dead }
import ./scenes { put, remove, with_instant_server }
import ./simulated { Child }
import ./wording { lines_under }

type Threshold = Int where 3 <= it <= 30

// ---- What counts as a batch ----

test "in batches is the only best for a parent that collects on a timer" (seed: u32) {
  expect best_titles(collect_every(jobs(seed, 20, 500, 9000), 2000), 9000)
    == ["collects in batches"]
}

test "a batch that a look splits is still one batch" {
  children = collect_every(jobs_at([150]), 990) + collect_every(jobs_at([450, 750]), 1010)
  expect verdict_on(children, 2000).best == [Fit { explanation: :in_batches(3, none), children: 3 }]
}

test "a busy stream of late collections isn't batches" (seed: u32) {
  expect best_titles(collect_after(jobs(seed, 5, 80, 4000), 1000), 4000) == ["collects late"]
}

test "uneven collections that fall in pairs by chance aren't batches" {
  seed: u32 = each(2805, 3240, 5487)
  children = collect_unevenly(jobs(seed, 5, 1000, 12_000), seed, 300, 2000)
  expect best_titles(children, 12_000) == ["collects late"]
}

test "a cleanup that spans three looks is late, and not in batches" {
  children = List.filled_by(6, at => {
    Child { started: 999 + at * 500, died: 1000 + at * 500, collected: 4000 + at / 2 * 100 }
  })

  report = report_on(watch_children(children, 5000))
  expect lines_under("Verdict", report) == [
    "one explanation fits best, accounting for 6 of the 6 children that lingered",
    "* collects late: children were seen waiting from 0.70s to 3.00s",
  ]
  expect lines_under("Weaker", report) == []
}

// ---- A batch's size and period ----

test "batches have a size and a period" {
  children = collect_every(jobs_at([150, 450, 750, 1150, 1450, 1750, 2150]), 1000)
  expect verdict_on(children, 2500).best == [Fit { explanation: :in_batches(3, 1s), children: 7 }]
}

test "if a look sees every child dead, the size of a batch is the parent's threshold" (
  seed: u32,
  count: Threshold,
) {
  children = collect_at_threshold(jobs(seed, 110, 300, 10_000), count, pause: 100)
  expect verdict_on(children, 10_000).best
    .any(fit => { fit.explanation is :in_batches(size, _) and size == count })
}

test "a child that didn't linger adds to a batch's size only if it went at one of its looks" {
  split = collect_every(jobs_at([150]), 990) + collect_every(jobs_at([450, 750]), 1010)
  brief = collect_after(jobs_at([750, 850, 950, 1050]), 100)  // They go at 0.9s to 1.2s.
  expect verdict_on(split + brief, 2000).best
    == [Fit { explanation: :in_batches(5, none), children: 3 }]
}

test "a batch's size includes the children that were seen dead just once" with scenarios {
  with_instant_server(() => {
    watcher = start_command("10 --for 12s --every 1s")
    for round in 1..=4 {
      first = round * 100
      wait(500ms)
      for pid in first..first + 10 { put(dead(pid, 10)) }
      wait(1s)
      for pid in first + 10..first + 20 { put(dead(pid, 10)) }
      wait(1s)
      for pid in first..first + 20 { remove(pid) }
      wait(500ms)
    }

    expect watcher.wait_for_exit(1m) == 0
    expect watcher.stdout().contains("accounting for 40 of the 40 children that lingered\n")
    expect watcher.stdout().lines().filter_map(line => line.trim().strip_prefix("* collects in "))
      == ["batches: about 20 at a time, every 3.00s or so"]
  })
}

test "a timer that finds nothing every other time is given twice its period" {
  children = collect_every(jobs_at([500, 1500, 4500, 5500, 8500, 9500]), 2000)
  expect lines_under("Verdict", report_on(watch_children(children, 11_000))) == [
    "one explanation fits best, accounting for 6 of the 6 children that lingered",
    "* collects in batches: about 2 at a time, every 4.00s or so",
  ]
}
