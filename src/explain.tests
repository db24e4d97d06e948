import ./histories { History }
import ./model
import ./samples { dead, running, watch_of }
import ./parents {
  Traffic, collect_after, collect_at_finishes, collect_at_starts, collect_at_threshold,
  collect_every, collect_in_turn, collect_unevenly, jobs, jobs_at, jobs_at_random, jobs_of, run_for,
  sweep_at_starts, watch_children,
}
import ./simulated { Child, index_of }
import ./wording { title_of }

fn verdict_on(children: [Child], length: Int, from: Int = 0) -> Verdict {
  watched = watch_children(children, length, from)
  gather(watched.parents()[0], watched.times).judge()
}

fn best_titles(children: [Child], length: Int, from: Int = 0) -> List<Text> {
  verdict_on(children, length, from).best.map(fit => title_of(fit.explanation))
}

test "never collects is the only best for a parent that collects nothing" (seed: u32) {
  expect best_titles(jobs(seed, 20, 900, 5000), 5000) == ["never collects"]
}

test "never collects gives how long the oldest child has waited" {
  expect verdict_on(jobs_at([0, 450, 950]), 2000) == Verdict {
    lingered: 3,
    best: [Fit { explanation: :never_collects(2s), children: 3 }],
    others: [],
  }
}

type Delay = Int where 200 <= it <= 3000

test "a steady delay accounts for every child, and is measured to within a look" (
  seed: u32,
  delay: Delay,
) {
  verdict = verdict_on(collect_after(jobs(seed, 20, 900, 10_000), delay), 10_000)
  expect verdict.best.any(fit => {
    fit.explanation is :late(found)
      and (found.ms() - delay).abs() < 100
      and fit.children == verdict.lingered
  })
}

test "late is the only best for a parent with a steady delay" (seed: u32) {
  expect best_titles(collect_after(jobs(seed, 20, 900, 15_000), 1250), 15_000) == ["collects late"]
}

test "a child that was dead before the watch may be collected sooner than the rest" {
  verdict = verdict_on(collect_after(jobs_at([-700, 150, 450]), 1000), 3000)
  expect verdict.best == [Fit { explanation: :late(1s), children: 3 }]
}

test "a prompt parent is accused of nothing" (seed: u32) {
  expect verdict_on(collect_after(jobs(seed, 5, 200, 5000), 60), 5000)
    == Verdict { lingered: 0, best: [], others: [] }
}

test "a few leaks aren't hidden by many prompt collections" (seed: u32) {
  children = collect_after(jobs(seed, 5, 100, 5000), 60) + jobs_at([1050, 2050, 3050])
  expect best_titles(children, 5000) == ["never collects"]
}

test "a parent that has stopped collecting isn't excused as late" {
  children = collect_after(jobs_at([50]), 300) + jobs_at([1050, 2050, 3050])
  expect best_titles(children, 5000) == ["never collects"]
}

test "one child collected and one abandoned is a tie" {
  expect best_titles(collect_after(jobs_at([50]), 300) + jobs_at([1050]), 5000).has("collects late")
  expect best_titles(collect_after(jobs_at([50]), 300) + jobs_at([1050]), 5000)
    .has("never collects")
}

test "in batches is the only best for a parent that collects on a timer" (seed: u32) {
  expect best_titles(collect_every(jobs(seed, 20, 500, 9000), 2000), 9000)
    == ["collects in batches"]
}

test "batches have a size and a period" {
  children = collect_every(jobs_at([150, 450, 750, 1150, 1450, 1750, 2150]), 1000)
  expect verdict_on(children, 2500).best == [Fit { explanation: :in_batches(3, 1s), children: 7 }]
}

type Threshold = Int where 3 <= it <= 30

test "if a look sees every child dead, the size of a batch is the parent's threshold" (
  seed: u32,
  count: Threshold,
) {
  children = collect_at_threshold(jobs(seed, 110, 300, 10_000), count, pause: 100)
  expect verdict_on(children, 10_000).best
    .any(fit => { fit.explanation is :in_batches(size, _) and size == count })
}

test "a child that didn't linger adds to a batch's size only if it went at one of its looks" {
  split = collect_every(jobs_at([150]), 990) + collect_every(jobs_at([450, 750]), 1010)
  brief = collect_after(jobs_at([750, 850, 950, 1050]), 100)  // They go at 0.9s to 1.2s.
  expect verdict_on(split + brief, 2000).best
    == [Fit { explanation: :in_batches(5, none), children: 3 }]
}

test "a batch that a look splits is still one batch" {
  children = collect_every(jobs_at([150]), 990) + collect_every(jobs_at([450, 750]), 1010)
  expect verdict_on(children, 2000).best == [Fit { explanation: :in_batches(3, none), children: 3 }]
}

test "a busy stream of late collections isn't batches" (seed: u32) {
  expect best_titles(collect_after(jobs(seed, 5, 80, 4000), 1000), 4000) == ["collects late"]
}

test "children that die together and go together are late or in batches" {
  children = collect_after(jobs_at([150, 150, 150, 2150, 2150, 2150]), 1000)
  expect best_titles(children, 4000) == ["collects late", "collects in batches"]
}

type Lag = Int where 1 <= it <= 3

test "one behind is the only best for a parent that's one to three children behind" (
  seed: u32,
  lag: Lag,
) {
  expect best_titles(collect_at_finishes(jobs(seed, 20, 1500, 25_000), lag), 25_000)
    == ["collects one behind"]
}

test "collecting at the next start is told from collecting at the next finish" (seed: u32) {
  children = jobs(seed, 700, 2500, 25_000).map(child => Child { ..child, died: child.died + 450 })
  expect verdict_on(collect_at_starts(children), 25_000).best.map(fit => fit.explanation)
    == [:one_behind([:start])]
  expect verdict_on(collect_at_finishes(children), 25_000).best.map(fit => fit.explanation)
    == [:one_behind([:finish])]
}

test "a parent that collects one child for each zombie that it adopts is one behind" {
  // Each helper dies under a worker, and passes to process 10 when that worker exits.
  adoptions = [0, 5, 17, 21, 30]
  watched = watch_of(List.filled_by(35, look => {
    adopted = adoptions.count(at => at <= look)
    worker = 20 + adopted
    [running(10, 1), dead(99 + adopted, 10), running(11, 10)]
      + [running(worker, 11), dead(100 + adopted, worker)]
  }))

  adopter = watched.parents().first_where(parent => parent.id.pid == 10) else panic("it has a pile")
  expect gather(adopter, watched.times).judge().best
    == [Fit { explanation: :one_behind([:finish]), children: 5 }]
}

test "signals that merge leave a parent further behind" {
  children = [
    Child { started: 50, died: 50, collected: 650 },
    Child { started: 650, died: 650, collected: 2050 },
    Child { started: 650, died: 650, collected: 2450 },
    Child { started: 2050, died: 2050, collected: 4050 },
  ] + jobs_at([2450, 4050])
  expect best_titles(children, 5000) == ["collects one behind"]
}

test "under regular traffic, one behind can't be told from late" {
  children = collect_at_finishes(jobs(0, 500, 500, 5000))
  expect best_titles(children, 5000) == ["collects late", "collects one behind"]
}

test "late is among the best when the watch is shorter than the delay" {
  regular = collect_after(jobs(0, 1000, 1000, 14_000), 6000)
  expect best_titles(regular, 5000, from: 6500) == ["collects late", "collects one behind"]

  together = collect_after(jobs_at([150, 150, 150]), 6000)
  expect best_titles(together, 5000, from: 3000) == ["collects late", "collects in batches"]
}

test "one behind is among the best when a child is collected just after the first look" {
  children = collect_at_finishes(jobs(0, 500, 500, 8000), 2)
  expect best_titles(children, 5000, from: each(1400, 1500))
    == ["collects late", "collects one behind"]
}

test "a lone zombie of an idle parent is never collected, or one behind" {
  expect best_titles(jobs_at([0]), 3000) == ["never collects", "collects one behind"]
  expect best_titles(jobs_at([0, 0]), 3000) == ["never collects"]
}

test "a lone zombie that later children overtake isn't one behind" {
  children = jobs_at([0]) + [Child { started: 550, died: 950, collected: 951 }]
  expect best_titles(children, 3000) == ["never collects"]
}

test "a lone zombie isn't one behind when the children that overtake it are seen dead" {
  children = jobs_at([0]) + collect_after(jobs_at([590, 1190]), 20)
  expect best_titles(children, 3000) == ["never collects"]
}

test "count_between counts the looks in a range" (looks: List<Lag>, first: Lag, last: Lag) {
  sorted = looks.map(look => Int(look)).sorted()
  expect count_between(sorted, first, last) == looks.count(look => first <= look <= last)
}

test "a delay that varies is late, however busy the parent is" (seed: u32, is_busy: Bool) {
  children = jobs(seed, 5, if is_busy { 120 } else { 1000 }, 12_000)
  expect best_titles(collect_unevenly(children, seed, 300, 2000), 12_000) == ["collects late"]
}

test "a parent that can't keep up is late, and not one that never collects" (seed: u32) {
  expect best_titles(collect_in_turn(jobs(seed, 20, 600, 10_000), 900), 10_000) == ["collects late"]
}

test "an uneven delay is given as a range" {
  children = collect_after(jobs_at([50]), 300) + collect_after(jobs_at([1050]), 2000)
  expect verdict_on(children, 4000).best
    == [Fit { explanation: :late_unevenly(300ms, 2s), children: 2 }]
}

type Time = Int where 0 <= it <= 1500

test "any history with a lingering child gets an explanation" (drawn: List<(Time, Time, Time?)>) {
  children = jobs_at([0]) + drawn.map(((started, ran, waited)) => Child {
    started,
    died: started + ran,
    collected: waited.map(wait => started + ran + wait),
  })

  verdict = verdict_on(children, 3000)
  expect not verdict.best.is_empty()
  expect verdict.best.all(fit => 1 <= fit.children <= verdict.lingered)
}

test "uneven collections that fall in pairs by chance aren't batches" {
  seed: u32 = each(2805, 3240, 5487)
  children = collect_unevenly(jobs(seed, 5, 1000, 12_000), seed, 300, 2000)
  expect best_titles(children, 12_000) == ["collects late"]
}

// The tests below ask that a parent's real mistake is among the best, whatever else is. Each watch
// begins at some moment in the parent's work, as a user's would.
type Millis = Int where 500 <= it <= 6000

test "a steady delay is among the best, whenever and however briefly it's watched" (
  seed: u32,
  delay: Millis,
  from: Millis,
  length: Millis,
) {
  children = collect_after(jobs_of(each(Traffic.all), seed, 12_000), delay)
  watched = watch_children(children, length, from)
  [parent] = watched.parents() else return

  // A child that has waited far longer than any that was seen to go may fairly be called a leak.
  looks_waited = parent.pile.departed.map(stay => stay.last_seen - stay.first_seen).max() else 0
  if looks_waited == 0 { return }
  if parent.pile.waiting.any((_, stay) => stay.last_seen - stay.first_seen > looks_waited * 2) {
    return
  }

  expect best_titles(children, length, from).has("collects late")
}

test "being behind is among the best, whenever and however briefly it's watched" (
  seed: u32,
  lag: Lag,
  after: Millis,
  length: Millis,
) {
  children = collect_at_finishes(jobs_of(each(Traffic.all), seed, 20_000), lag)
  from = children[lag].died + after  // Before that, it's still falling behind.
  [parent] = watch_children(children, length, from).parents() else return
  if parent.pile.departed.all(stay => stay.last_seen == stay.first_seen) { return }

  expect best_titles(children, length, from).has("collects one behind")
}

test "one behind accounts for every child of a parent that collects all it can at each start" (
  seed: u32,
  run: Millis,
  from: Millis,
) {
  children = run_for(jobs_at_random(seed, each(200, 1000, 3000), 26_000), run)
  watched = watch_children(sweep_at_starts(children), 20_000, from)
  [parent] = watched.parents() else return
  if parent.pile.departed.all(stay => stay.last_seen == stay.first_seen) { return }

  verdict = gather(parent, watched.times).judge()
  expect verdict.best.any(fit => {
    fit.explanation is :one_behind(triggers)
      and triggers.has(:start)
      and fit.children == verdict.lingered
  })
}

test "collections that come a look before their start can still be one behind" {
  children = sweep_at_starts(run_for(jobs_at([1, 301, 601, 3001]), 1500), offset: -1)
  expect best_titles(children, 4000) == ["collects in batches", "collects one behind"]
}

test "one behind is the only best for a parent that collects long jobs at random starts" {
  children = run_for(jobs_at_random(u32(each(1..=20)), 1000, 60_000), 1500)
  offset = each(0, 50)  // A look can fall between a start and its collections.
  expect verdict_on(sweep_at_starts(children, offset), 60_000).best.map(fit => fit.explanation)
    == [:one_behind([:start])]
}

test "a timer or a threshold isn't one behind, even if a job starts at every batch" (
  seed: u32,
  run: Millis,
) {
  children = run_for(jobs(seed, 20, 300, 20_000), run)
  batched = each(collect_every(children, 2000), collect_at_threshold(children, 10))
  batches = Set.of(batched.filter_map(child => child.collected)).keys()
  still_running = batches.map(time => Child { started: time, died: 60_000 })
  expect best_titles(batched + still_running, 20_000) == ["collects in batches"]
}

test "a quick timer isn't one behind, though every look is next to a batch" {
  children = collect_every(jobs_at_random(u32(each(1..=5)), 20, 10_000), 300)
  expect not best_titles(children, 10_000).has("collects one behind")
}

test "a busy, slightly late parent isn't one behind, though each child goes near a start" {
  rush = jobs_at(List.filled(20, 3050))
  expect best_titles(collect_after(jobs(0, 20, 20, 6000) + rush, 200), 4000, from: 1000)
    == ["collects late"]
}

test "a late parent isn't one behind if its bursts sit through one start and go at the next" {
  bursts = List.filled_by(12, at => List.filled(2 + at % 3, 50 + at * 500)).flat_map(times => times)
  expect best_titles(collect_after(jobs_at(bursts), 1000), 4000, from: 1200)
    == ["collects late", "collects in batches"]
}

// The best scores for just the children that are at these places in `children`.
fn best_for_part(children: [Child], places: [Int], length: Int) -> Text {
  watched = watch_children(children, length)
  parent = watched.parents()[0]
  stays = parent.pile.stays().filter(stay => places.has(index_of(stay.child.process.id)))
  evidence = gather(parent, watched.times)
  verdict = evidence.judge_part(stays, evidence.judge())
  verdict.best.map(fit => "{title_of(fit.explanation)} {fit.children}").join(", ")
}

test "a command with one child in each of the parent's batches is collected in batches" {
  children = collect_every(jobs_at([150, 450, 750, 1150, 1450, 1750]), 1000)
  expect best_for_part(children, [0, 5], 2500) == "collects in batches 2"
}

test "a command is held to the parent's delay, so nothing may fit it" {
  children = collect_after(jobs_at([150, 150, 150]), 1000) + collect_after(jobs_at([2050]), 300)
  expect best_for_part(children, [0, 1], 3000) == "collects late 2, collects in batches 2"
  expect best_for_part(children, [3], 3000) == ""
}

test "a command isn't given an explanation that wasn't offered for the parent" {
  expect best_for_part(jobs_at([0, 0]), [0], 3000) == "never collects 1"
}

test "where starts and finishes tie for the parent, a command gets its better score and not both" {
  children = [
    Child { started: 0, died: 150, collected: 550 },     // It goes as the next starts.
    Child { started: 550, died: 950, collected: 1550 },  // It goes as the next finishes.
    Child { started: 0, died: 1550, collected: 1551 },
  ]

  expect best_for_part(children, [each(0, 1)], 2000) == "collects late 1, collects one behind 1"
  expect best_for_part(children, [0, 1], 2000) == "collects late 2"
}

test "no child that stays while later ones come and go counts for one behind" {
  set_time_limit(120s)
  var tried = 0
  for seed in 0..5000 {
    history = histories.draw(u32(seed))
    watched = history.watch()
    [parent] = watched.parents() else continue
    verdict = gather(parent, watched.times).judge()
    behind = (verdict.best + verdict.others).filter(fit => fit.explanation is :one_behind(_))
    [fit] = behind else continue

    overtaken = parent.pile.stays().filter(stay => {
      model.is_overtaken(history, history.children[index_of(stay.child.process.id)])
    })

    expect fit.children <= verdict.lingered - overtaken.size
    just_behind = Verdict { ..verdict, best: behind, others: [] }
    expect gather(parent, watched.times).judge_part(overtaken, just_behind).best == []
    tried += overtaken.size
  }

  expect tried > 1000
}

// Returns the best explanations.
fn compare_with_model(history: History) -> List<Fit> {
  watched = history.watch()
  expect watched.parents().size == min(model.seen_dead(history).size, 1)
  [parent] = watched.parents() else return []

  fits = model.fits(history)
  best = fits.filter(fit => not fits.any(other => other.children > fit.children))
  others = fits.filter(fit => not best.has(fit))
  expect gather(parent, watched.times).judge()
    == Verdict { lingered: model.lingering(history).size, best, others }
  best
}

test "every score and measurement is the plain model's" (seed: u32) {
  _ = compare_with_model(histories.draw(seed))
}

test "the model agrees where each explanation wins, and where any two tie" {
  set_time_limit(120s)
  var outcomes = Set<Text>()
  for history in histories.with_every_tie() {
    best = compare_with_model(history)
    outcomes.add(best.map(fit => title_of(fit.explanation)).join(" = "))
  }

  titles = ["never collects", "collects late", "collects in batches", "collects one behind"]
  for at, title in titles {
    expect outcomes.has(title)
    for other in titles[at + 1..] { expect outcomes.has("{title} = {other}") }
  }
}
