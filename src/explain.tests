// Tests of the verdict as a whole. Each explanation has its own file, which uses these helpers.
import ./histories { History }
import ./model
import ./parents {
  collect_after, collect_at_finishes, collect_every, jobs, jobs_at, watch_children,
}
import ./report { report_on }
import ./simulated { Child, index_of }
import ./wording { lines_under, title_of }

type Lag = Int where 1 <= it <= 3

type Millis = Int where 500 <= it <= 6000

type Time = Int where 0 <= it <= 1500

fn verdict_on(children: [Child], length: Int, from: Int = 0) -> Verdict {
  watched = watch_children(children, length, from)
  gather(watched.parents()[0], watched.times).judge()
}

fn best_titles(children: [Child], length: Int, from: Int = 0) -> List<Text> {
  verdict_on(children, length, from).best.map(fit => title_of(fit.explanation))
}

// The best scores for just the children that are at these places in `children`.
fn best_for_part(children: [Child], places: [Int], length: Int) -> Text {
  watched = watch_children(children, length)
  parent = watched.parents()[0]
  stays = parent.pile.stays().filter(stay => places.has(index_of(stay.child.process.id)))
  evidence = gather(parent, watched.times)
  verdict = evidence.judge_part(stays, evidence.judge())
  verdict.best.map(fit => "{title_of(fit.explanation)} {fit.children}").join(", ")
}

// Returns the best explanations.
fn compare_with_model(history: History) -> List<Fit> {
  watched = history.watch()
  expect watched.parents().size == min(model.seen_dead(history).size, 1)
  [parent] = watched.parents() else return []

  fits = model.fits(history)
  best = fits.filter(fit => not fits.any(other => other.children > fit.children))
  others = fits.filter(fit => not best.has(fit))
  expect gather(parent, watched.times).judge()
    == Verdict { lingered: model.lingering(history).size, best, others }
  best
}

// ---- Whether there is a verdict ----

test "a prompt parent is accused of nothing" (seed: u32) {
  expect verdict_on(collect_after(jobs(seed, 5, 200, 5000), 60), 5000)
    == Verdict { lingered: 0, best: [], others: [] }
}

test "any history with a lingering child gets an explanation" (drawn: List<(Time, Time, Time?)>) {
  children = jobs_at([0]) + drawn.map(((started, ran, waited)) => Child {
    started,
    died: started + ran,
    collected: waited.map(wait => started + ran + wait),
  })

  verdict = verdict_on(children, 3000)
  expect not verdict.best.is_empty()
  expect verdict.best.all(fit => 1 <= fit.children <= verdict.lingered)
}

// ---- Ties ----

test "one child collected and one abandoned is a tie" {
  expect best_titles(collect_after(jobs_at([50]), 300) + jobs_at([1050]), 5000).has("collects late")
  expect best_titles(collect_after(jobs_at([50]), 300) + jobs_at([1050]), 5000)
    .has("never collects")
}

test "children that die together and go together are late or in batches" {
  children = collect_after(jobs_at([150, 150, 150, 2150, 2150, 2150]), 1000)
  expect best_titles(children, 4000) == ["collects late", "collects in batches"]
}

test "under regular traffic, one behind can't be told from late" {
  children = collect_at_finishes(jobs(0, 500, 500, 5000))
  expect best_titles(children, 5000) == ["collects late", "collects one behind"]
}

test "a lone zombie of an idle parent is never collected, or one behind" {
  expect best_titles(jobs_at([0]), 3000) == ["never collects", "collects one behind"]
  expect best_titles(jobs_at([0, 0]), 3000) == ["never collects"]
}

test "a parent that collects a group as it starts the next ties between batches and one behind" {
  children = [1000, 3000, 5000, 7000].flat_map(started => {
    [500, 1000, 2000].map(run => Child { started, died: started + run, collected: started + 2000 })
  })

  report = report_on(watch_children(children, 7200))
  expect lines_under("Verdict", report) == [
    "2 explanations fit equally well, each accounting for 6 of the 6 children that lingered",
    "* collects in batches: about 2 at a time, every 2.00s or so",
    "* collects one behind: a child waits until another starts",
  ]
  expect lines_under("Weaker", report) == ["collects late (3)"]
}

// ---- A command's best fit ----

test "a command with one child in each of the parent's batches is collected in batches" {
  children = collect_every(jobs_at([150, 450, 750, 1150, 1450, 1750]), 1000)
  expect best_for_part(children, [0, 5], 2500) == "collects in batches 2"
}

test "a command is held to the parent's delay, so nothing may fit it" {
  children = collect_after(jobs_at([150, 150, 150]), 1000) + collect_after(jobs_at([2050]), 300)
  expect best_for_part(children, [0, 1], 3000) == "collects late 2, collects in batches 2"
  expect best_for_part(children, [3], 3000) == ""
}

test "a command isn't given an explanation that wasn't offered for the parent" {
  expect best_for_part(jobs_at([0, 0]), [0], 3000) == "never collects 1"
}

test "where starts and finishes tie for the parent, a command gets its better score and not both" {
  children = [
    Child { started: 0, died: 150, collected: 550 },     // It goes as the next starts.
    Child { started: 550, died: 950, collected: 1550 },  // It goes as the next finishes.
    Child { started: 0, died: 1550, collected: 1551 },
  ]

  expect best_for_part(children, [each(0, 1)], 2000) == "collects late 1, collects one behind 1"
  expect best_for_part(children, [0, 1], 2000) == "collects late 2"
}

// ---- The plain model ----

test "every score and measurement is the plain model's" (seed: u32) {
  _ = compare_with_model(histories.draw(seed))
}

test "the model agrees where each explanation wins, and where any two tie" {
  set_time_limit(120s)
  var outcomes = Set<Text>()
  for history in histories.with_every_tie() {
    best = compare_with_model(history)
    outcomes.add(best.map(fit => title_of(fit.explanation)).join(" = "))
  }

  titles = ["never collects", "collects late", "collects in batches", "collects one behind"]
  for at, title in titles {
    expect outcomes.has(title)
    for other in titles[at + 1..] { expect outcomes.has("{title} = {other}") }
  }
}
