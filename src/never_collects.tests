import ./parents { collect_after, jobs, jobs_at }

test "never collects is the only best for a parent that collects nothing" (seed: u32) {
  expect best_titles(jobs(seed, 20, 900, 5000), 5000) == ["never collects"]
}

test "never collects gives how long the oldest child has waited" {
  expect verdict_on(jobs_at([0, 450, 950]), 2000) == Verdict {
    lingered: 3,
    best: [Fit { explanation: :never_collects(2s), children: 3 }],
    others: [],
  }
}

test "a few leaks aren't hidden by many prompt collections" (seed: u32) {
  children = collect_after(jobs(seed, 5, 100, 5000), 60) + jobs_at([1050, 2050, 3050])
  expect best_titles(children, 5000) == ["never collects"]
}

test "a parent that has stopped collecting isn't excused as late" {
  children = collect_after(jobs_at([50]), 300) + jobs_at([1050, 2050, 3050])
  expect best_titles(children, 5000) == ["never collects"]
}
