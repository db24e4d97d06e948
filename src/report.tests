// Tests of the full report's order and wording, and of its numbers against the plain model's.
import ./findings
import ./histories { History }
import ./model
import ./parents { collect_after, jobs_at, watch_children }
import ./process { Process }
import ./samples { dead, running, server, watch_of }
import ./simulated { Child }
import ./watch { Watch }
import ./wording { headings, lines_under, parents_and_leaks, title_of }

pub fn report_on(watched: Watch, detail: Detail = :full, leak_after: Duration? = none) -> Text {
  render(findings.overview_of(watched, leak_after), detail)
}

fn expect_counts(history: History, report: Str) {
  seen = model.seen_dead(history)
  starting = seen.count(child => child.died == 0)
  left = seen.count(child => not child.is_gone_by(history.until))
  orphaned = if history.until + 1 < history.times.size { left } else { 0 }
  departed = seen.count(child => child.is_gone_by(history.until)) + orphaned
  var lines: List<Text> = [
    "{starting} at the start + {seen.size - starting} arrived - {departed} departed = {left - orphaned} at the end",
  ]

  if orphaned > 0 {
    lines.push("{orphaned} of those departed only when the parent exited")
  }

  expect lines_under("Zombies", report) == lines
  expect lines_under("History", report).size == seen.size
  expect lines_under("History", report).count(line => line.contains(", gone at "))
    == departed - orphaned
}

fn expect_verdict(history: History, report: Str) {
  verdict = lines_under("Verdict", report)
  lingered = model.lingering(history).size
  expect verdict[0].starts_with("no mistake seen") == (lingered == 0)
  if lingered == 0 { return }

  fits = model.fits(history)
  most = fits.map(fit => fit.children).max() else panic("a lingering child gets an explanation")
  best = fits.filter(fit => fit.children == most)
  opening = if best.size == 1 {
    "one explanation fits best,"
  } else {
    "{best.size} explanations fit equally well,"
  }

  expect verdict[0].starts_with(opening)
  expect verdict[0].contains(" accounting for {most} of the {lingered} child")
  expect verdict[1..].map(line => "{line.cut(':').0}")
    == best.map(fit => "* {title_of(fit.explanation)}")

  weaker = fits.filter(fit => fit.children < most).sorted_by(fit => -fit.children)
  expect lines_under("Weaker", report).join("")
    == weaker.map(fit => "{title_of(fit.explanation)} ({fit.children})").join(", ")
}

fn expect_leaks(history: History, report: Str) {
  limit = model.leak_limit(history)
  count = model.leaked(history, limit).size
  if count == 0 {
    expect report.lines()[1] == "No leaks seen." and not report.contains("Leaked")
    return
  }

  children = if count == 1 { "1 child" } else { "{count} children" }
  expect report.lines()[1] == "Leaks: {children}, by 1 parent."
  expect lines_under("Leaked", report)
    == ["{children}, each left for more than {limit.float_seconds().to_fixed(2)}s"]
}

fn final_pile(history: History, own: [Child]) -> Int {
  if history.until + 1 < history.times.size { return 0 }
  own.count(child => not child.is_gone_by(history.until))
}

fn expected_sum(history: History, own: [Child]) -> Text {
  starting = own.count(child => child.died == 0)
  final = final_pile(history, own)
  "{starting} at the start + {own.size - starting} arrived - {own.size - final} departed = {final} at the end"
}

fn expected_best(history: History, command: Str) -> Text {
  lingered = model.lingering(history).count(child => child.command == command)
  if lingered == 0 { return "none lingered" }

  fits = model.command_fits(history, command)
  if fits.all(fit => fit.children == 0) { return "no explanation fits" }

  best = fits.filter(fit => not fits.any(other => other.children > fit.children))
  "fits best: "
    + best.map(fit => "{title_of(fit.explanation)} ({fit.children} of {lingered})").join(", ")
}

fn expected_commands(history: History) -> List<Text> {
  leaked = model.leaked(history, model.leak_limit(history))
  listed = model.seen_dead(history)
    .group_by(child => child.command)
    .map((name, own) => (name, own, own.count(child => leaked.has(child))))
    .sorted_by(((name, own, count)) => (-count, -final_pile(history, own), name))

  var lines = List<Text>()
  for (name, own, count) in listed.first_items(10) {
    lines.push("{name}: {expected_sum(history, own)}")
    lines.push("  {count} leaked; {describe_growth(model.command_growth(history, name))}")
    lines.push("  {expected_best(history, name)}")
  }

  if listed.size <= 10 { return lines }

  others = listed[10..]
  label = if others.size == 1 { "1 other command" } else { "{others.size} other commands" }
  lines.push("{label}: {expected_sum(history, others.flat_map(other => other.1))}")
  lines.push("  {others.sum(other => other.2)} leaked")
  lines
}

fn expect_true_report(history: History) {
  report = report_on(history.watch(), :with_history)
  expect report.contains("No uncollected children") == model.seen_dead(history).is_empty()
  if model.seen_dead(history).is_empty() { return }

  expect_counts(history, report)
  expect_verdict(history, report)
  expect_leaks(history, report)
  expect lines_under("Commands", report) == expected_commands(history)
}

// ---- The order of things ----

test "the parent with the largest pile is listed first" {
  worker = running(20, 10, "worker")
  report = report_on(watch_of([[server, worker, dead(11, 10), dead(21, 20), dead(22, 20)]]))
  expect headings(report) == ["worker (pid 20)", "server (pid 10)"]
}

test "a parent with more leaks is listed before one with a larger pile" {
  early: List<Process> = [server, running(20, 10, "worker"), dead(21, 20)]
  report = report_on(watch_of([early, early + [dead(11, 10), dead(12, 10)]], interval: 6s))
  expect parents_and_leaks(report) == [
    "Leaks: 1 child, by 1 parent.",
    "worker (pid 20)",
    "  Leaked:   1 child, each left for more than 5.00s",
    "server (pid 10)",
  ]
}

test "leaks and commands come after the weaker explanations, and before the history" {
  children = collect_after(jobs_at([1050, 2050]), 300) + jobs_at([50])
  report = report_on(watch_children(children, 6000), :with_history)
  labels = report.lines()[4..].map(line => line[..12].trim()).filter(label => not label.is_empty())
  expect labels.join(" ") == "Zombies: Pile: Verdict: Weaker: Leaked: Commands: History:"
}

// ---- The wording ----

expect describe_total(leaks.Total { children: 1200, parents: 2 })
  == "Leaks: 1,200 children, by 2 parents."

test "the report says how many processes it left out" {
  expect report_on(watch_of([[dead(11, 0)]])) == """
    Watched for 0.00s, in 1 look.
    No leaks seen.
    Left out 1 process that couldn't be read or had no visible parent.

    No uncollected children were seen.

    """
}

test "a process's name can't forge a line or control the terminal" {
  report = report_on(watch_of([[running(10, 1, "a\n\u{1b}[2Jb"), dead(11, 10)]]))
  expect report.contains("a\u{fffd}\u{fffd}[2Jb (pid 10)\n")
}

test "a rate of growth is given in a unit that suits it" {
  expect describe_growth(Growth { change: 5, over: 30s, trend: :growing })
    == "growing by 10.0 a minute"
  expect describe_growth(Growth { change: -3, over: 2h, trend: :shrinking })
    == "shrinking by 1.5 an hour"
  expect describe_growth(Growth { change: 1, over: 48h, trend: :up })
    == "up by 0.5 a day overall, but no higher than in the first half of the watch"
}

test "a verdict shows every explanation that ties, and then the weaker ones" {
  never_fit = explain.Fit { explanation: :never_collects(4s), children: 2 }
  late_fit = explain.Fit { explanation: :late(300ms), children: 2 }
  expect describe_verdict(Verdict { lingered: 4, best: [never_fit, late_fit], others: [] }).lines()
    == [
      "  Verdict:  2 explanations fit equally well, each accounting for 2 of the 4 children that lingered",
      "            * never collects: the oldest was left for at least 4.00s",
      "            * collects late: about 0.30s after each child finishes",
    ]

  weaker = explain.Fit { ..late_fit, children: 1 }
  expect describe_verdict(Verdict { lingered: 3, best: [never_fit], others: [weaker] })
    .ends_with("  Weaker:   collects late (1)\n")
}

expect describe(:late(4ms)) == "collects late: about 0.004s after each child finishes"

expect describe(:late_unevenly(300ms, 2s))
  == "collects late: children were seen waiting from 0.30s to 2.00s"

expect describe(:in_batches(5, 2s)) == "collects in batches: about 5 at a time, every 2.00s or so"
expect describe(:in_batches(5, none)) == "collects in batches: 5 at once, in the only batch seen"

expect describe(:one_behind([:start, :finish]))
  == "collects one behind: a child waits until another starts or finishes"

expect describe_best(Verdict { lingered: 0, best: [], others: [] }) == "none lingered"
expect describe_best(Verdict { lingered: 2, best: [], others: [] }) == "no explanation fits"

// ---- The whole report, against the plain model ----

test "the report shows every best explanation, and counts that are what happened" (seed: u32) {
  expect_true_report(histories.draw(seed).slowed(each(1, 10)).with_commands(each(1, 3, 12)))
}

test "the report is the plain model's, on histories that are known to include every tie" {
  set_time_limit(120s)
  for history in histories.with_every_tie() { expect_true_report(history) }
}

test "the commands are the plain model's, on histories that are known to have each kind of line" {
  set_time_limit(120s)
  var printed = ""
  for seed in 0..2000 {
    history = histories.draw(u32(seed)).slowed(10).with_commands([2, 3, 12][seed % 3])
    lines = lines_under("Commands", report_on(history.watch()))
    expect lines == expected_commands(history)
    for line in lines { printed.add("{line}\n") }
  }

  kinds = [
    "none lingered",
    "no explanation fits",
    "1 other command:",
    "2 other commands:",
    " 1 leaked\n",
    "2 leaked; growing by",
    "up by",
    "not growing",
    "shrinking by",
    "not watched for long enough",
    "), never collects",
    "), collects late",
    "), collects in batches",
    "), collects one behind",
  ]
  expect kinds.filter(kind => not printed.contains(kind)) == []
}
