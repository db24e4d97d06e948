// The words that tests expect in a report, and ways to pick out its parts. Keep the words apart
// from report.stet's, or one slip would change both.
import ./explain { Explanation }

pub const exit_caution =
  "A parent that exited may have collected its last children unseen. They count as uncollected."

pub fn title_of(explanation: Explanation) -> Text {
  match explanation {
    :never_collects(_) => "never collects"
    :late(_) | :late_unevenly(_, _) => "collects late"
    :in_batches(_, _) => "collects in batches"
    :one_behind(_) => "collects one behind"
  }
}

// The lines that a report has beside this label, without their margin.
pub fn lines_under(label: Str, report: Str) -> List<Text> {
  var lines = List<Text>(), is_inside = false
  for line in report.lines().filter(line => line.starts_with("  ")) {
    margin = line[..12].trim()
    if not margin.is_empty() { is_inside = margin == "{label}:" }
    if is_inside { lines.push(line[12..]) }
  }

  lines
}

// The lines of the report about one parent.
pub fn paragraph_on(heading: Str, report: Str) -> List<Text> {
  paragraphs = report.split_text("\n\n").filter(paragraph => paragraph.starts_with(heading))
  paragraphs.flat_map(paragraph => paragraph.lines().map(line => "{line}"))
}

pub fn headings(report: Str) -> List<Str> { report.lines().filter(line => line.contains("(pid")) }

pub fn parents_and_leaks(report: Str) -> List<Str> {
  report.lines().filter(line => line.contains("(pid") or line.contains("Leak"))
}
