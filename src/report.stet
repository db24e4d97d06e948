// Puts what was seen into words.
import printf
import ./watch { Parent, Watch }

pub fn render(watched: Watch) -> Text {
  length = watched.times.last() else panic("a watch has at least one look")
  var report = "Watched for {seconds(length)}, in {watched.times.size.with_noun("look")}.\n"
  if watched.hidden > 0 {
    report.add("Left out {watched.hidden.with_noun("process", "processes")} ")
    report.add("that couldn't be read or had no visible parent.\n")
  }

  // The largest pile comes first.
  parents = watched.parents().sorted_by(parent => (-parent.pile.waiting.size, parent.id.pid))
  if parents.is_empty() { report.add("\nNo uncollected children were seen.\n") }
  for parent in parents {
    report.add("\n{heading(parent, watched.times)}\n")
    report.add(section("Zombies", counts(parent)))
  }

  report
}

fn heading(parent: Parent, times: [Duration]) -> Text {
  title = "{printf.replace_control_chars(parent.name)} (pid {parent.id.pid})"
  if parent.has_exited {
    "{title}, which exited at {seconds(times[parent.until + 1])}"
  } else {
    title
  }
}

// Lays out lines in a column, with the label beside the first.
fn section(label: Str, lines: [Text]) -> Text {
  var text = ""
  for index, line in lines {
    margin = if index == 0 { "{label}:" } else { "" }
    text.add("  {margin.pad_end(10)}{line}\n")
  }

  text
}

fn counts(parent: Parent) -> List<Text> {
  pile = parent.pile
  var lines: List<Text> = [
    "{pile.starting} at the start + {pile.arrivals} arrived - {pile.departed.size} departed "
      + "= {pile.waiting.size} at the end",
  ]

  orphaned = pile.departed.size - pile.collected()
  if orphaned > 0 {
    lines.push("{orphaned} of those departed only when the parent exited")
  }

  lines
}

fn seconds(time: Duration) -> Text { "{time.float_seconds().to_fixed(2)}s" }
