import ./histories
import ./model
import ./parents {
  Traffic, collect_after, collect_at_finishes, collect_at_starts, collect_at_threshold,
  collect_every, forget_every_tenth, jobs, jobs_at, jobs_at_random, jobs_of, run_for,
  sweep_at_starts, watch_children,
}
import ./report { report_on }
import ./samples { dead, running, watch_of }
import ./simulated { Child, index_of }
import ./wording { lines_under }

// ---- One child goes at each start or finish ----

test "one behind is the only best for a parent that's one to three children behind" (
  seed: u32,
  lag: Lag,
) {
  expect best_titles(collect_at_finishes(jobs(seed, 20, 1500, 25_000), lag), 25_000)
    == ["collects one behind"]
}

test "collecting at the next start is told from collecting at the next finish" (seed: u32) {
  children = jobs(seed, 700, 2500, 25_000).map(child => Child { ..child, died: child.died + 450 })
  expect verdict_on(collect_at_starts(children), 25_000).best.map(fit => fit.explanation)
    == [:one_behind([:start])]
  expect verdict_on(collect_at_finishes(children), 25_000).best.map(fit => fit.explanation)
    == [:one_behind([:finish])]
}

test "a parent that collects one child for each zombie that it adopts is one behind" {
  // Each helper dies under a worker, and passes to process 10 when that worker exits.
  adoptions = [0, 5, 17, 21, 30]
  watched = watch_of(List.filled_by(35, look => {
    adopted = adoptions.count(at => at <= look)
    worker = 20 + adopted
    [running(10, 1), dead(99 + adopted, 10), running(11, 10)]
      + [running(worker, 11), dead(100 + adopted, worker)]
  }))

  adopter = watched.parents().first_where(parent => parent.id.pid == 10) else panic("it has a pile")
  expect gather(adopter, watched.times).judge().best
    == [Fit { explanation: :one_behind([:finish]), children: 5 }]
}

test "signals that merge leave a parent further behind" {
  children = [
    Child { started: 50, died: 50, collected: 650 },
    Child { started: 650, died: 650, collected: 2050 },
    Child { started: 650, died: 650, collected: 2450 },
    Child { started: 2050, died: 2050, collected: 4050 },
  ] + jobs_at([2450, 4050])
  expect best_titles(children, 5000) == ["collects one behind"]
}

test "being behind is among the best, whenever and however briefly it's watched" (
  seed: u32,
  lag: Lag,
  after: Millis,
  length: Millis,
) {
  children = collect_at_finishes(jobs_of(each(Traffic.all), seed, 20_000), lag)
  from = children[lag].died + after  // Before that, it's still falling behind.
  [parent] = watch_children(children, length, from).parents() else return
  if parent.pile.departed.all(stay => stay.last_seen == stay.first_seen) { return }

  expect best_titles(children, length, from).has("collects one behind")
}

test "one behind is among the best when a child is collected just after the first look" {
  children = collect_at_finishes(jobs(0, 500, 500, 8000), 2)
  expect best_titles(children, 5000, from: each(1400, 1500))
    == ["collects late", "collects one behind"]
}

// ---- All that have finished go at a start ----

test "a server that collects all its finished jobs as it starts another is one behind" {
  starts = jobs_at([500, 800, 3000, 3300, 3600, 7000, 7300, 10_000, 13_000])
  report = report_on(watch_children(sweep_at_starts(run_for(starts, 1500)), 14_000))
  expect lines_under("Verdict", report) == [
    "one explanation fits best, accounting for 8 of the 8 children that lingered",
    "* collects one behind: a child waits until another starts",
  ]
  expect lines_under("Weaker", report)[0].starts_with("collects in batches (7)")
}

test "one behind accounts for every child of a parent that collects all it can at each start" (
  seed: u32,
  run: Millis,
  from: Millis,
) {
  children = run_for(jobs_at_random(seed, each(200, 1000, 3000), 26_000), run)
  watched = watch_children(sweep_at_starts(children), 20_000, from)
  [parent] = watched.parents() else return
  if parent.pile.departed.all(stay => stay.last_seen == stay.first_seen) { return }

  verdict = gather(parent, watched.times).judge()
  expect verdict.best.any(fit => {
    fit.explanation is :one_behind(triggers)
      and triggers.has(:start)
      and fit.children == verdict.lingered
  })
}

test "one behind is the only best for a parent that collects long jobs at random starts" {
  children = run_for(jobs_at_random(u32(each(1..=20)), 1000, 60_000), 1500)
  offset = each(0, 50)  // A look can fall between a start and its collections.
  expect verdict_on(sweep_at_starts(children, offset), 60_000).best.map(fit => fit.explanation)
    == [:one_behind([:start])]
}

test "collections that come a look before their start can still be one behind" {
  children = sweep_at_starts(run_for(jobs_at([1, 301, 601, 3001]), 1500), offset: -1)
  expect best_titles(children, 4000) == ["collects in batches", "collects one behind"]
}

// ---- Other mistakes that can look like that ----

test "a timer or a threshold isn't one behind, even if a job starts at every batch" (
  seed: u32,
  run: Millis,
) {
  children = run_for(jobs(seed, 20, 300, 20_000), run)
  batched = each(collect_every(children, 2000), collect_at_threshold(children, 10))
  batches = Set.of(batched.filter_map(child => child.collected)).keys()
  still_running = batches.map(time => Child { started: time, died: 60_000 })
  expect best_titles(batched + still_running, 20_000) == ["collects in batches"]
}

test "a quick timer isn't one behind, though every look is next to a batch" {
  children = collect_every(jobs_at_random(u32(each(1..=5)), 20, 10_000), 300)
  expect not best_titles(children, 10_000).has("collects one behind")
}

test "a busy, slightly late parent isn't one behind, though each child goes near a start" {
  rush = jobs_at(List.filled(20, 3050))
  expect best_titles(collect_after(jobs(0, 20, 20, 6000) + rush, 200), 4000, from: 1000)
    == ["collects late"]
}

test "a late parent isn't one behind if its bursts sit through one start and go at the next" {
  bursts = List.filled_by(12, at => List.filled(2 + at % 3, 50 + at * 500)).flat_map(times => times)
  expect best_titles(collect_after(jobs_at(bursts), 1000), 4000, from: 1200)
    == ["collects late", "collects in batches"]
}

// ---- A child that was overtaken ----

test "a lone zombie that later children overtake isn't one behind" {
  children = jobs_at([0]) + [Child { started: 550, died: 950, collected: 951 }]
  expect best_titles(children, 3000) == ["never collects"]
}

test "a lone zombie isn't one behind when the children that overtake it are seen dead" {
  children = jobs_at([0]) + collect_after(jobs_at([590, 1190]), 20)
  expect best_titles(children, 3000) == ["never collects"]
}

test "no child that stays while later ones come and go counts for one behind" {
  set_time_limit(120s)
  var tried = 0
  for seed in 0..5000 {
    history = histories.draw(u32(seed))
    watched = history.watch()
    [parent] = watched.parents() else continue
    verdict = gather(parent, watched.times).judge()
    behind = (verdict.best + verdict.others).filter(fit => fit.explanation is :one_behind(_))
    [fit] = behind else continue

    overtaken = parent.pile.stays().filter(stay => {
      model.is_overtaken(history, history.children[index_of(stay.child.process.id)])
    })

    expect fit.children <= verdict.lingered - overtaken.size
    just_behind = Verdict { ..verdict, best: behind, others: [] }
    expect gather(parent, watched.times).judge_part(overtaken, just_behind).best == []
    tried += overtaken.size
  }

  expect tried > 1000
}

test "a busy, late server that forgets some jobs isn't called one behind" {
  children = forget_every_tenth(collect_after(jobs_at_random(u32(each(1..=5)), 20, 22_000), 500))
  from = each(0, 2000)
  report = report_on(watch_children(children, 20_000, from))
  expect lines_under("Verdict", report)[1..]
    == ["* collects late: about 0.50s after each child finishes"]

  leaked = children.count(child => child.collected is none and child.died <= from + 14_900)
  [name, growth, best, ..] = lines_under("Commands", report) else panic("there's a command")
  expect name.starts_with("false: ") and growth.starts_with("  {leaked} leaked; ")
  expect best.starts_with("  fits best: never collects (") and not best.contains(", ")
}
