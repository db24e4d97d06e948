// Puts what was seen into words.
import printf
import ./commands { Tally }
import ./explain { Explanation, Verdict }
import ./growth { Growth }
import ./leaks { Leaks }
import ./pile { Stay }
import ./watch { Parent, Watch }

// How much the report says about each parent.
pub type Detail = brief | full | with_history

pub fn render(watched: Watch, detail: Detail = :full, leak_after: Duration? = none) -> Text {
  length = watched.times.last() else panic("a watch has at least one look")
  var report = "Watched for {seconds(length)}, in {watched.times.size.with_noun("look")}.\n"
  parents = watched.parents()
  report.add("{describe_total(leaks.total(parents, watched.times, leak_after))}\n")
  if parents.any(exited_with_lingering_child) {
    report.add("A parent that exited may have collected its last children unseen. ")
    report.add("They count as uncollected.\n")
  }

  if watched.hidden > 0 {
    report.add("Left out {watched.hidden.with_noun("process", "processes")} ")
    report.add("that couldn't be read or had no visible parent.\n")
  }

  if parents.is_empty() { report.add("\nNo uncollected children were seen.\n") }
  for index, (parent, leaked) in worst_first(parents, watched.times, leak_after) {
    if detail is :brief {
      if index == 0 { report.add("\n") }
      report.add("{brief_line(parent, leaked, watched.times)}\n")
      continue
    }

    report.add("\n{describe_parent(parent, leaked, watched.times)}")
    if detail is :with_history {
      report.add(
        section("History", parent.pile.stays().map(stay => describe_stay(stay, watched.times)))
      )
    }
  }

  report
}

// Looks can't tell a parent that left its children from one that collected them and exited at once.
fn exited_with_lingering_child(parent: Parent) -> Bool {
  parent.pile.departed.any(stay => stay.outcome is :orphaned and stay.has_lingered())
}

fn describe_parent(parent: Parent, leaked: Leaks, times: [Duration]) -> Text {
  evidence = explain.gather(parent, times)
  verdict = evidence.judge()
  var text = "{heading(parent, times)}\n"
  text.add(section("Zombies", counts(parent)))
  text.add(section("Pile", [describe_growth(growth.measure(parent, times))]))
  text.add(describe_verdict(verdict))
  text.add(describe_leaks(leaked))
  text.add(describe_commands(parent, times, leaked.limit, evidence, verdict))
  text
}

fn brief_line(parent: Parent, leaked: Leaks, times: [Duration]) -> Text {
  parts = [
    "{parent.pile.waiting.size.with_commas()} at the end, {brief_leaks(parent, leaked, times)}",
    brief_growth(growth.measure(parent, times)),
    brief_verdict(explain.gather(parent, times).judge()),
  ]

  "{heading(parent, times)}: {parts.join("; ")}"
}

fn brief_leaks(parent: Parent, leaked: Leaks, times: [Duration]) -> Text {
  if leaked.children.is_empty() { return "0 leaked" }

  breakdown = commands.break_down(parent.pile, times, leaked.limit)
  "{leaked.children.size.with_commas()} leaked (worst: {breakdown.named[0].name})"
}

fn brief_growth(measured: Growth?) -> Text {
  found = measured else return "growth unknown"
  if found.trend is :up { "up by {rate(found)}" } else { describe_growth(found) }
}

// Naming just one of a tie would make it seem to fit better than the rest.
fn brief_verdict(verdict: Verdict) -> Text {
  if verdict.lingered == 0 { return "no mistake seen" }
  verdict.best.map(fit => title(fit.explanation)).join(", ")
}

fn worst_first(
  take parents: List<Parent>,
  times: [Duration],
  leak_after: Duration?,
) -> List<(Parent, Leaks)> {
  // No parent is dropped or listed twice.
  claim is_permutation(result.map(entry => entry.0.id), (old parents).map(parent => parent.id))

  var listed = List<(Parent, Leaks)>()
  for parent in take parents {
    leaked = leaks.find(parent.pile, times, leak_after)
    listed.push((parent, leaked))
  }

  listed.sort_by(
    ((parent, leaked)) => (-leaked.children.size, -parent.pile.waiting.size, parent.id.pid)
  )
  listed
}

fn describe_total(total: leaks.Total) -> Text {
  if total.children == 0 { return "No leaks seen." }
  "Leaks: {total.children.with_noun("child", "children")}, by {total.parents.with_noun("parent")}."
}

fn describe_leaks(leaked: Leaks) -> Text {
  if leaked.children.is_empty() { return "" }

  children = leaked.children.size.with_noun("child", "children")
  section("Leaked", ["{children}, each left for more than {seconds(leaked.limit)}"])
}

fn heading(parent: Parent, times: [Duration]) -> Text {
  who = name_of(parent.name, parent.id.pid)
  if parent.has_exited { "{who}, which exited at {seconds(times[parent.until + 1])}" } else { who }
}

// Lays out lines in a column, with the label beside the first.
fn section(label: Str, lines: [Text]) -> Text {
  var text = ""
  for index, line in lines {
    margin = if index == 0 { "{label}:" } else { "" }
    text.add("  {margin.pad_end(10)}{line}\n")
  }

  text
}

fn counts(parent: Parent) -> List<Text> {
  pile = parent.pile
  var lines: List<Text> = [
    equation(pile.starting, pile.arrivals, pile.departed.size, pile.waiting.size),
  ]
  orphaned = pile.departed.size - pile.collected()
  if orphaned > 0 {
    lines.push("{orphaned.with_commas()} of those departed only when the parent exited")
  }

  lines
}

fn equation(starting: Int, arrivals: Int, departures: Int, final: Int) -> Text {
  terms = [
    "{starting.with_commas()} at the start",
    "+ {arrivals.with_commas()} arrived",
    "- {departures.with_commas()} departed",
    "= {final.with_commas()} at the end",
  ]

  terms.join(" ")
}

fn describe_commands(
  parent: Parent,
  times: [Duration],
  limit: Duration,
  evidence: explain.Evidence,
  verdict: Verdict,
) -> Text {
  breakdown = commands.break_down(parent.pile, times, limit)
  var lines = List<Text>()
  for command in breakdown.named {
    trend = describe_growth(growth.measure_part(command.stays, parent, times))
    lines.push(describe_tally(command.name, command.tally))
    lines.push("  {command.tally.leaks.with_commas()} leaked; {trend}")
    lines.push("  {describe_best(evidence.judge_part(command.stays, verdict))}")
  }

  if breakdown.others > 0 {
    lines.push(describe_tally(breakdown.others.with_noun("other command"), breakdown.rest))
    lines.push("  {breakdown.rest.leaks.with_commas()} leaked")
  }

  section("Commands", lines)
}

fn describe_tally(name: Str, tally: Tally) -> Text {
  "{name}: {equation(tally.starting, tally.arrivals, tally.departures, tally.final)}"
}

fn describe_best(verdict: Verdict) -> Text {
  if verdict.lingered == 0 { return "none lingered" }
  if verdict.best.is_empty() { return "no explanation fits" }

  fits = verdict.best.map(fit => {
    "{title(fit.explanation)} ({fit.children.with_commas()} of {verdict.lingered.with_commas()})"
  })

  "fits best: {fits.join(", ")}"
}

fn describe_growth(measured: Growth?) -> Text {
  found = measured else return "not watched for long enough to tell whether it's growing"
  match found.trend {
    :growing => "growing by {rate(found)}"
    :up => "up by {rate(found)} overall, but no higher than in the first half of the watch"
    :unchanged => "not growing"
    :shrinking => "shrinking by {rate(found)}"
  }
}

// A slow leak is given in a longer unit, so that it isn't rounded to nothing.
fn rate(found: Growth) -> Text {
  per_minute = F64(found.change.abs()) * 60.0 / found.over.float_seconds()
  if per_minute >= 1.0 { return "{per_minute.to_fixed(1)} a minute" }

  per_hour = per_minute * 60.0
  if per_hour >= 1.0 {
    "{per_hour.to_fixed(1)} an hour"
  } else {
    "{(per_hour * 24.0).to_fixed(1)} a day"
  }
}

fn describe_verdict(verdict: Verdict) -> Text {
  top = verdict.best.first() else return section("Verdict", [
    "no mistake seen, since no child was a zombie at two looks in a row",
    "(a shorter --every would show briefer waits)",
  ])

  share = "{top.children.with_commas()} of the {verdict.lingered.with_noun("child", "children")} that lingered"
  summary = if verdict.best.size == 1 {
    "one explanation fits best, accounting for {share}"
  } else {
    "{verdict.best.size} explanations fit equally well, each accounting for {share}"
  }

  var text =
    section("Verdict", [summary] + verdict.best.map(fit => "* {describe(fit.explanation)}"))
  if not verdict.others.is_empty() {
    others = verdict.others.sorted_by(fit => -fit.children)
    text.add(section("Weaker", [
      others.map(fit => "{title(fit.explanation)} ({fit.children.with_commas()})").join(", "),
    ]))
  }

  text
}

fn title(explanation: Explanation) -> Text {
  match explanation {
    :never_collects(_) => "never collects"
    :late(_) | :late_unevenly(_, _) => "collects late"
    :in_batches(_, _) => "collects in batches"
    :one_behind(_) => "collects one behind"
  }
}

fn describe(explanation: Explanation) -> Text {
  detail = match explanation {
    :never_collects(longest_wait) => "the oldest was left for at least {seconds(longest_wait)}"
    :late(delay) => "about {seconds(delay)} after each child finishes"
    :late_unevenly(shortest, longest) =>
      "children were seen waiting from {seconds(shortest)} to {seconds(longest)}"
    :in_batches(size, some(period)) =>
      "about {size.with_commas()} at a time, every {seconds(period)} or so"
    :in_batches(size, none) => "{size.with_commas()} at once, in the only batch seen"
    :one_behind(triggers) =>
      "a child waits until another {triggers.map(trigger => trigger.verb).join(" or ")}"
  }

  "{title(explanation)}: {detail}"
}

fn describe_stay(stay: Stay, times: [Duration]) -> Text {
  child = stay.child.process
  beginning = if stay.was_there_at_start() {
    "already dead"
  } else {
    "seen dead at {seconds(times[stay.first_seen])}"
  }

  ending = match stay.outcome {
    :waiting => "still there"
    :collected => "gone at {seconds(times[stay.gone()])}"
    :orphaned => "there until the parent exited"
  }

  "{name_of(child.name, child.id.pid)}: {beginning}, {ending}"
}

// A process chooses its own name, so it mustn't reach the terminal as it is.
fn name_of(name: Str, pid: Int) -> Text { "{printf.replace_control_chars(name)} (pid {pid})" }

fn seconds(time: Duration) -> Text {
  places = if 0s < time < 100ms { 3 } else { 2 }
  "{time.float_seconds().to_fixed(places)}s"
}
