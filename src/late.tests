import ./parents {
  Traffic, collect_after, collect_in_turn, collect_unevenly, jobs, jobs_at, jobs_of, watch_children,
}

type Delay = Int where 200 <= it <= 3000

// ---- A steady delay ----

test "late is the only best for a parent with a steady delay" (seed: u32) {
  expect best_titles(collect_after(jobs(seed, 20, 900, 15_000), 1250), 15_000) == ["collects late"]
}

test "a steady delay accounts for every child, and is measured to within a look" (
  seed: u32,
  delay: Delay,
) {
  verdict = verdict_on(collect_after(jobs(seed, 20, 900, 10_000), delay), 10_000)
  expect verdict.best.any(fit => {
    fit.explanation is :late(found)
      and (found.ms() - delay).abs() < 100
      and fit.children == verdict.lingered
  })
}

test "a child that was dead before the watch may be collected sooner than the rest" {
  verdict = verdict_on(collect_after(jobs_at([-700, 150, 450]), 1000), 3000)
  expect verdict.best == [Fit { explanation: :late(1s), children: 3 }]
}

test "a steady delay is among the best, whenever and however briefly it's watched" (
  seed: u32,
  delay: Millis,
  from: Millis,
  length: Millis,
) {
  children = collect_after(jobs_of(each(Traffic.all), seed, 12_000), delay)
  watched = watch_children(children, length, from)
  [parent] = watched.parents() else return

  // A child that has waited far longer than any that was seen to go may fairly be called a leak.
  looks_waited = parent.pile.departed.map(stay => stay.last_seen - stay.first_seen).max() else 0
  if looks_waited == 0 { return }
  if parent.pile.waiting.any((_, stay) => stay.last_seen - stay.first_seen > looks_waited * 2) {
    return
  }

  expect best_titles(children, length, from).has("collects late")
}

test "late is among the best when the watch is shorter than the delay" {
  regular = collect_after(jobs(0, 1000, 1000, 14_000), 6000)
  expect best_titles(regular, 5000, from: 6500) == ["collects late", "collects one behind"]

  together = collect_after(jobs_at([150, 150, 150]), 6000)
  expect best_titles(together, 5000, from: 3000) == ["collects late", "collects in batches"]
}

// ---- An uneven delay ----

test "a delay that varies is late, however busy the parent is" (seed: u32, is_busy: Bool) {
  children = jobs(seed, 5, if is_busy { 120 } else { 1000 }, 12_000)
  expect best_titles(collect_unevenly(children, seed, 300, 2000), 12_000) == ["collects late"]
}

test "a parent that can't keep up is late, and not one that never collects" (seed: u32) {
  expect best_titles(collect_in_turn(jobs(seed, 20, 600, 10_000), 900), 10_000) == ["collects late"]
}

test "an uneven delay is given as a range" {
  children = collect_after(jobs_at([50]), 300) + collect_after(jobs_at([1050]), 2000)
  expect verdict_on(children, 4000).best
    == [Fit { explanation: :late_unevenly(300ms, 2s), children: 2 }]
}
