import ./findings
import ./histories
import ./model
import ./parents { Traffic, collect_after, jobs_at, jobs_of, watch_children }
import ./process { Process }
import ./samples { dead, reborn, running, watch_of }
import ./simulated { index_of }
import ./watch { Watch }

const server = running(10, 1)
const worker = running(20, 10, "worker")

// Returns the limit of the only parent, and the indexes of the children that it leaked.
fn leaks_in(watched: Watch, leak_after: Duration? = none) -> (Duration, List<Int>) {
  [parent] = watched.parents() else panic("there's one parent")
  found = find(parent.pile, watched.times, leak_after)
  (found.limit, found.children.map(child => index_of(child)).sorted())
}

fn total_of(looks: [List<Process>]) -> Total {
  findings.overview_of(watch_of(looks, interval: 6s)).total
}

test "a child has leaked only once it has waited more than 5s" {
  expect leaks_in(watch_children(jobs_at([1000]), 6000)) == (5s, [])
  expect leaks_in(watch_children(jobs_at([1000]), 6100)) == (5s, [0])
}

test "a slow collection raises the limit to twice its wait" {
  children = collect_after(jobs_at([1000]), 4000) + jobs_at([3000])
  expect leaks_in(watch_children(children, 11_000)) == (8s, [])
  expect leaks_in(watch_children(children, 11_100)) == (8s, [1])
}

test "a child that didn't linger raises the limit, if the looks are far apart" {
  left: List<Process> = [server, dead(11, 10)]
  expect leaks_in(watch_of([left + [dead(12, 10)], left, left], interval: 4s)) == (8s, [])
}

test "what a parent leaves when it exits can have leaked, and doesn't raise the limit" {
  older: List<Process> = [server, dead(11, 10)]
  both = older + [dead(12, 10)]
  expect leaks_in(watch_of([older, both, both, [], []], interval: 3s)) == (5s, [0])
}

test "a chosen limit replaces the usual one, and a collected child hasn't leaked however late" {
  watched = watch_children(collect_after(jobs_at([1000]), 4000) + jobs_at([3000]), 12_000)
  expect leaks_in(watched, leak_after: 2s) == (2s, [1])
  expect leaks_in(watched, leak_after: 9s) == (9s, [])
}

test "a prompt parent leaks nothing, however short the limit is" (seed: u32) {
  children = collect_after(jobs_of(:busy, seed, 3000) + jobs_at([3000]), 99)
  expect leaks_in(watch_children(children, 3000), leak_after: 1us).1 == []
}

test "a zombie that two parents leak in turn is one child" {
  before: List<Process> = [server, worker, dead(21, 20)]
  after: List<Process> = [server, dead(21, 10)]
  expect total_of([before, before, after]) == Total { children: 1, parents: 1 }
  expect total_of([before, before, after, after]) == Total { children: 1, parents: 2 }
}

test "two leaks with one process ID are two children" {
  before: List<Process> = [server, worker, dead(21, 20)]
  after: List<Process> = [server, reborn(dead(21, 10))]
  expect total_of([before, before, after, after]) == Total { children: 2, parents: 2 }
}

type Delay = Int where 0 <= it <= 3000

test "of a late parent's children, just the one that it forgot has leaked" (
  seed: u32,
  delay: Delay,
) {
  children = jobs_at([2000]) + collect_after(jobs_of(each(Traffic.all), seed, 10_000), delay)
  expect leaks_in(watch_children(children, 10_000)).1 == [0]
}

test "the limit and the leaks are the plain model's" (seed: u32) {
  history = histories.draw(seed).slowed(each(1, 5, 10, 30))
  if model.seen_dead(history).is_empty() { return }

  leak_after: Duration? = each(none, 1s)
  (limit, leaked) = leaks_in(history.watch(), leak_after)
  expect limit == (leak_after else model.leak_limit(history))
  expect leaked.map(index => history.children[index]) == model.leaked(history, limit)
}
