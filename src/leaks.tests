import server/scenarios { CommandResult, run_command, wait }
import ./findings
import ./histories
import ./model
import ./parents { Traffic, collect_after, jobs_at, jobs_of, watch_children }
import ./process { Process }
import ./samples { dead, headless, reborn, running, server, watch_of }
import ./scenes { forget_failed_jobs, put, remove, watch_scene, with_instant_server }
import ./simulated { index_of }
import ./watch { Watch }
import ./wording { paragraph_on, parents_and_leaks }

const worker = running(20, 10, "worker")

type Delay = Int where 0 <= it <= 3000

// Returns the limit of the only parent, and the indexes of the children that it leaked.
fn leaks_in(watched: Watch, leak_after: Duration? = none) -> (Duration, List<Int>) {
  [parent] = watched.parents() else panic("there's one parent")
  found = find(parent.pile, watched.times, leak_after)
  (found.limit, found.children.map(child => index_of(child)).sorted())
}

fn total_of(looks: [List<Process>]) -> Total {
  findings.overview_of(watch_of(looks, interval: 6s)).total
}

fn collect_one_slowly_and_leave_another() {
  put(dead(11, 10))
  wait(2s)
  put(dead(12, 10))
  wait(2s)
  remove(11)
}

fn report_on_adopted_zombie(length: Duration) -> Text {
  put(running(20, 10, "worker"))
  result = watch_scene("10 --for {length}", () => {
    put(dead(21, 20))
    wait(7s)
    remove(20)
    put(dead(21, 10))
  })

  result.stdout
}

// ---- The limit ----

test "a child has leaked only once it has waited more than 5s" {
  expect leaks_in(watch_children(jobs_at([1000]), 6000)) == (5s, [])
  expect leaks_in(watch_children(jobs_at([1000]), 6100)) == (5s, [0])
}

test "a child that's already dead has leaked at 6s, and not at 5s" with scenarios {
  with_instant_server(() => {
    put(dead(11, 10, "sh"))
    (length, total) = each((5s, "No leaks seen."), (6s, "Leaks: 1 child, by 1 parent."))
    report = run_command("10 --every 1s --for {length}").stdout
    expect report.lines()[1] == total
    expect report.contains("  Commands: sh: ")
    expect report.ends_with(" fits best: never collects (1 of 1), collects one behind (1 of 1)\n")
  })
}

test "a slow collection raises the limit to twice its wait" {
  children = collect_after(jobs_at([1000]), 4000) + jobs_at([3000])
  expect leaks_in(watch_children(children, 11_000)) == (8s, [])
  expect leaks_in(watch_children(children, 11_100)) == (8s, [1])
}

test "a child that didn't linger raises the limit, if the looks are far apart" {
  left: List<Process> = [server, dead(11, 10)]
  expect leaks_in(watch_of([left + [dead(12, 10)], left, left], interval: 4s)) == (8s, [])
}

test "a slow parent has twice its longest wait before a child has leaked" with scenarios {
  with_instant_server(() => {
    result = watch_scene("10 --for 10s --fail-on-leak", collect_one_slowly_and_leave_another)
    expect result.exit_code == 0
    expect result.stdout.lines()[1] == "No leaks seen." and not result.stdout.contains("Leaked")
  })
}

test "a chosen limit replaces the usual one, and a collected child hasn't leaked however late" {
  watched = watch_children(collect_after(jobs_at([1000]), 4000) + jobs_at([3000]), 12_000)
  expect leaks_in(watched, leak_after: 2s) == (2s, [1])
  expect leaks_in(watched, leak_after: 9s) == (9s, [])
}

test "--leak-after replaces a slow parent's limit" with scenarios {
  with_instant_server(() => {
    result = watch_scene(
      "10 --for 10s --fail-on-leak --leak-after 2s",
      collect_one_slowly_and_leave_another,
    )
    expect result.exit_code == 1
    expect result.stdout.lines()[1] == "Leaks: 1 child, by 1 parent."
    expect result.stdout.contains("  Leaked:   1 child, each left for more than 2.00s\n")
  })
}

// ---- Which children have leaked ----

test "of a late parent's children, just the one that it forgot has leaked" (
  seed: u32,
  delay: Delay,
) {
  children = jobs_at([2000]) + collect_after(jobs_of(each(Traffic.all), seed, 10_000), delay)
  expect leaks_in(watch_children(children, 10_000)).1 == [0]
}

test "a late parent's leaks are reported, and change the status only with --fail-on-leak"
    with scenarios {
  with_instant_server(() => {
    (command_line, status) = each(("10 --for 10s", 0), ("10 --for 10s --fail-on-leak", 1))
    result = watch_scene(command_line, forget_failed_jobs)
    expect result.exit_code == status and result.stderr == ""
    expect result.stdout == """
      Watched for 10.00s, in 101 looks.
      Leaks: 3 children, by 1 parent.

      server (pid 10)
        Zombies:  0 at the start + 9 arrived - 6 departed = 3 at the end
        Pile:     up by 18.0 a minute overall, but no higher than in the first half of the watch
        Verdict:  one explanation fits best, accounting for 6 of the 9 children that lingered
                  * collects late: about 0.40s after each child finishes
        Weaker:   never collects (3)
        Leaked:   3 children, each left for more than 5.00s
        Commands: false: 0 at the start + 3 arrived - 0 departed = 3 at the end
                    3 leaked; up by 18.0 a minute overall, but no higher than in the first half of the watch
                    fits best: never collects (3 of 3)
                  true: 0 at the start + 6 arrived - 6 departed = 0 at the end
                    0 leaked; not growing
                    fits best: collects late (6 of 6)

      """
  })
}

test "a child with a running thread never leaks" with scenarios {
  with_instant_server(() => {
    put(headless(11, 10))
    expect run_command("10 --for 3s --leak-after 1s --fail-on-leak") == CommandResult {
      exit_code: 0,
      stdout: "Watched for 3.00s, in 31 looks.\nNo leaks seen.\n\nNo uncollected children were seen.\n",
    }
  })
}

test "a prompt parent leaks nothing, however short the limit is" (seed: u32) {
  children = collect_after(jobs_of(:busy, seed, 3000) + jobs_at([3000]), 99)
  expect leaks_in(watch_children(children, 3000), leak_after: 1us).1 == []
}

test "the limit and the leaks are the plain model's" (seed: u32) {
  history = histories.draw(seed).slowed(each(1, 5, 10, 30))
  if model.seen_dead(history).is_empty() { return }

  leak_after: Duration? = each(none, 1s)
  (limit, leaked) = leaks_in(history.watch(), leak_after)
  expect limit == (leak_after else model.leak_limit(history))
  expect leaked.map(index => history.children[index]) == model.leaked(history, limit)
}

// ---- Exits and adoption ----

test "what a parent leaves when it exits can have leaked, and doesn't raise the limit" {
  older: List<Process> = [server, dead(11, 10)]
  both = older + [dead(12, 10)]
  expect leaks_in(watch_of([older, both, both, [], []], interval: 3s)) == (5s, [0])
}

test "a worker's leak still counts after it has exited" with scenarios {
  with_instant_server(() => {
    report = report_on_adopted_zombie(10s)
    expect parents_and_leaks(report) == [
      "Leaks: 1 child, by 1 parent.",
      "worker (pid 20), which exited at 8.00s",
      "  Leaked:   1 child, each left for more than 5.00s",
      "server (pid 10)",
    ]
    expect paragraph_on("worker", report)[1]
      == "  Zombies:  0 at the start + 1 arrived - 1 departed = 0 at the end"
  })
}

test "a server that adopts a leaked zombie can leak it too" with scenarios {
  with_instant_server(() => {
    report = report_on_adopted_zombie(15s)
    expect parents_and_leaks(report) == [
      "Leaks: 1 child, by 2 parents.",
      "server (pid 10)",
      "  Leaked:   1 child, each left for more than 5.00s",
      "worker (pid 20), which exited at 8.00s",
      "  Leaked:   1 child, each left for more than 5.00s",
    ]
  })
}

test "a zombie that two parents leak in turn is one child" {
  before: List<Process> = [server, worker, dead(21, 20)]
  after: List<Process> = [server, dead(21, 10)]
  expect total_of([before, before, after]) == Total { children: 1, parents: 1 }
  expect total_of([before, before, after, after]) == Total { children: 1, parents: 2 }
}

test "two leaks with one process ID are two children" {
  before: List<Process> = [server, worker, dead(21, 20)]
  after: List<Process> = [server, reborn(dead(21, 10))]
  expect total_of([before, before, after, after]) == Total { children: 2, parents: 2 }
}
