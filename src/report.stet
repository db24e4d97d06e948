// Puts what was found into words.
import printf
import ./commands { Tally }
import ./explain { Explanation, Verdict }
import ./findings { Findings, Overview }
import ./growth { Growth }
import ./leaks
import ./pile { Stay }

// How much the report says about each parent.
pub type Detail = brief | full | with_history

pub fn render(overview: Overview, detail: Detail) -> Text {
  var report = opening(overview)
  if overview.parents.is_empty() { return "{report}\nNo uncollected children were seen.\n" }

  match detail {
    :brief => {
      report.add("\n")
      overview.for_each_parent(found => report.add(brief_line(found)))
    }
    :full => overview.for_each_parent(found => report.add("\n{paragraph(found)}"))
    :with_history => overview.for_each_parent(found => {
      report.add("\n{paragraph(found)}")
      report.add(describe_history(found))
    })
  }

  report
}

fn opening(overview: Overview) -> Text {
  length = overview.times.last() else panic("a watch has at least one look")
  var text = "Watched for {seconds(length)}, in {overview.times.size.with_noun("look")}.\n"
  text.add("{describe_total(overview.total)}\n")
  if overview.has_doubtful_exit() {
    text.add("A parent that exited may have collected its last children unseen. ")
    text.add("They count as uncollected.\n")
  }

  if overview.hidden > 0 {
    text.add("Left out {overview.hidden.with_noun("process", "processes")} ")
    text.add("that couldn't be read or had no visible parent.\n")
  }

  text
}

fn describe_total(total: leaks.Total) -> Text {
  if total.children == 0 { return "No leaks seen." }
  "Leaks: {total.children.with_noun("child", "children")}, by {total.parents.with_noun("parent")}."
}

fn brief_line(found: Findings) -> Text {
  worst = if found.worst_command() is some(name) { " (worst: {name})" } else { "" }
  parts = [
    "{found.tally.final.with_commas()} at the end, {found.tally.leaks.with_commas()} leaked{worst}",
    brief_growth(found.growth),
    brief_verdict(found.verdict),
  ]

  "{heading(found)}: {parts.join("; ")}\n"
}

fn brief_growth(measured: Growth?) -> Text {
  found = measured else return "growth unknown"
  if found.trend is :up { "up by {rate(found)}" } else { describe_growth(found) }
}

// Naming just one of a tie would make it seem to fit better than the rest.
fn brief_verdict(verdict: Verdict) -> Text {
  if verdict.lingered == 0 { return "no mistake seen" }
  verdict.best.map(fit => title(fit.explanation)).join(", ")
}

fn paragraph(found: Findings) -> Text {
  var text = "{heading(found)}\n"
  text.add(describe_counts(found))
  text.add(section("Pile", [describe_growth(found.growth)]))
  text.add(describe_verdict(found.verdict))
  text.add(describe_leaks(found))
  text.add(describe_commands(found))
  text
}

fn heading(found: Findings) -> Text {
  parent = found.parent
  who = name_of(parent.name, parent.id.pid)
  if not parent.has_exited { return who }
  "{who}, which exited at {seconds(found.times[parent.until + 1])}"
}

fn describe_counts(found: Findings) -> Text {
  var lines: List<Text> = [equation(found.tally)]
  orphaned = found.tally.departures - found.parent.pile.collected()
  if orphaned > 0 {
    lines.push("{orphaned.with_commas()} of those departed only when the parent exited")
  }

  section("Zombies", lines)
}

fn equation(tally: Tally) -> Text {
  terms = [
    "{tally.starting.with_commas()} at the start",
    "+ {tally.arrivals.with_commas()} arrived",
    "- {tally.departures.with_commas()} departed",
    "= {tally.final.with_commas()} at the end",
  ]

  terms.join(" ")
}

fn describe_growth(measured: Growth?) -> Text {
  found = measured else return "not watched for long enough to tell whether it's growing"
  match found.trend {
    :growing => "growing by {rate(found)}"
    :up => "up by {rate(found)} overall, but no higher than in the first half of the watch"
    :unchanged => "not growing"
    :shrinking => "shrinking by {rate(found)}"
  }
}

// A slow leak is given in a longer unit, so that it isn't rounded to nothing.
fn rate(found: Growth) -> Text {
  per_minute = F64(found.change.abs()) * 60.0 / found.over.float_seconds()
  if per_minute >= 1.0 { return "{per_minute.to_fixed(1)} a minute" }

  per_hour = per_minute * 60.0
  if per_hour >= 1.0 {
    "{per_hour.to_fixed(1)} an hour"
  } else {
    "{(per_hour * 24.0).to_fixed(1)} a day"
  }
}

fn describe_verdict(verdict: Verdict) -> Text {
  top = verdict.best.first() else return section("Verdict", [
    "no mistake seen, since no child was a zombie at two looks in a row",
    "(a shorter --every would show briefer waits)",
  ])

  share = "{top.children.with_commas()} of the {verdict.lingered.with_noun("child", "children")} that lingered"
  summary = if verdict.best.size == 1 {
    "one explanation fits best, accounting for {share}"
  } else {
    "{verdict.best.size} explanations fit equally well, each accounting for {share}"
  }

  var text =
    section("Verdict", [summary] + verdict.best.map(fit => "* {describe(fit.explanation)}"))
  if not verdict.others.is_empty() {
    others = verdict.others.sorted_by(fit => -fit.children)
    text.add(section("Weaker", [
      others.map(fit => "{title(fit.explanation)} ({fit.children.with_commas()})").join(", "),
    ]))
  }

  text
}

fn title(explanation: Explanation) -> Text {
  match explanation {
    :never_collects(_) => "never collects"
    :late(_) | :late_unevenly(_, _) => "collects late"
    :in_batches(_, _) => "collects in batches"
    :one_behind(_) => "collects one behind"
  }
}

fn describe(explanation: Explanation) -> Text {
  detail = match explanation {
    :never_collects(longest_wait) => "the oldest was left for at least {seconds(longest_wait)}"
    :late(delay) => "about {seconds(delay)} after each child finishes"
    :late_unevenly(shortest, longest) =>
      "children were seen waiting from {seconds(shortest)} to {seconds(longest)}"
    :in_batches(size, some(period)) =>
      "about {size.with_commas()} at a time, every {seconds(period)} or so"
    :in_batches(size, none) => "{size.with_commas()} at once, in the only batch seen"
    :one_behind(triggers) =>
      "a child waits until another {triggers.map(trigger => trigger.verb).join(" or ")}"
  }

  "{title(explanation)}: {detail}"
}

fn describe_leaks(found: Findings) -> Text {
  if found.tally.leaks == 0 { return "" }

  children = found.tally.leaks.with_noun("child", "children")
  section("Leaked", ["{children}, each left for more than {seconds(found.leak_limit)}"])
}

fn describe_commands(found: Findings) -> Text {
  breakdown = found.breakdown()
  var lines = List<Text>()
  for command in breakdown.named {
    trend = describe_growth(found.growth_of(command))
    lines.push("{command.name}: {equation(command.tally)}")
    lines.push("  {command.tally.leaks.with_commas()} leaked; {trend}")
    lines.push("  {describe_best(found.verdict_on(command))}")
  }

  if breakdown.others > 0 {
    lines.push("{breakdown.others.with_noun("other command")}: {equation(breakdown.rest)}")
    lines.push("  {breakdown.rest.leaks.with_commas()} leaked")
  }

  section("Commands", lines)
}

fn describe_best(verdict: Verdict) -> Text {
  if verdict.lingered == 0 { return "none lingered" }
  if verdict.best.is_empty() { return "no explanation fits" }

  fits = verdict.best.map(fit => {
    "{title(fit.explanation)} ({fit.children.with_commas()} of {verdict.lingered.with_commas()})"
  })

  "fits best: {fits.join(", ")}"
}

fn describe_history(found: Findings) -> Text {
  section("History", found.parent.pile.stays().map(stay => describe_stay(stay, found.times)))
}

fn describe_stay(stay: Stay, times: [Duration]) -> Text {
  child = stay.child.process
  beginning = if stay.was_there_at_start() {
    "already dead"
  } else {
    "seen dead at {seconds(times[stay.first_seen])}"
  }

  ending = match stay.outcome {
    :waiting => "still there"
    :collected => "gone at {seconds(times[stay.gone()])}"
    :orphaned => "there until the parent exited"
  }

  "{name_of(child.name, child.id.pid)}: {beginning}, {ending}"
}

// Lays out lines in a column, with the label beside the first.
fn section(label: Str, lines: [Text]) -> Text {
  var text = ""
  for index, line in lines {
    margin = if index == 0 { "{label}:" } else { "" }
    text.add("  {margin.pad_end(10)}{line}\n")
  }

  text
}

// A process chooses its own name, so it mustn't reach the terminal as it is.
fn name_of(name: Str, pid: Int) -> Text { "{printf.replace_control_chars(name)} (pid {pid})" }

fn seconds(time: Duration) -> Text {
  places = if 0s < time < 100ms { 3 } else { 2 }
  "{time.float_seconds().to_fixed(places)}s"
}
