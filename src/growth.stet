// How quickly a parent's pile, or a part of it, is growing.
import ./pile { Look, Stay }
import ./watch { Parent }

pub type Trend =
  | growing
  | up  // It's above where it began, but no higher than it had been in the first half.
  | unchanged
  | shrinking

pub data Growth { change: Int, over: Duration, trend: Trend }

spec fn accuses(measured: Growth?) -> Bool {
  measured is some(growth) and growth.trend is :growing | :up
}

pub fn measure(parent: Parent, times: [Duration]) -> Growth? {
  // A pile is never growing or up unless some child was a zombie at two looks in a row.
  claim if accuses(result) {
    (parent.pile.departed + parent.pile.waiting.values()).any(
      stay => stay.last_seen > stay.first_seen
    )
  }

  measure_part(parent.pile.stays(), parent, times)
}

// Measures up to the last look at which the parent was running, since its exit empties the pile
// without mending anything. Returns none if it wasn't watched for long enough to tell.
pub fn measure_part(stays: [Stay], parent: Parent, times: [Duration]) -> Growth? {
  claim if accuses(result) { stays.any(stay => stay.last_seen > stay.first_seen) }

  began = times[parent.since]
  over = times[parent.until] - began
  if over <= 0s { return none }

  size = stays.count(stay => stay.last_seen == parent.until)
  change = size - stays.count(stay => stay.was_there_at_start())

  // The last look can catch any parent's child between its death and its collection.
  if change > 0 and not stays.any(stay => stay.has_lingered()) { return none }

  // Looks may be unevenly spaced, so the first half goes by their times and not by their number.
  halfway = times.partition_point(time => (time - began) * 2 <= over) - 1
  Growth { change, over, trend: trend_of(change, size > peak_until(stays, halfway)) }
}

// A pile that rises and falls ends above its start by chance, and one that lags behind fills up
// once. Neither is a leak, so a pile is growing only if it has passed its earlier peak.
fn trend_of(change: Int, is_above_early_peak: Bool) -> Trend {
  if change < 0 { return :shrinking }
  if change == 0 { return :unchanged }
  if is_above_early_peak { :growing } else { :up }
}

// Returns the largest that the pile was at any look up to `last`.
fn peak_until(stays: [Stay], last: Look) -> Int {
  // At the same look, a departure sorts before an arrival.
  var changes = List<(Look, Int)>()
  for stay in stays {
    if stay.first_seen <= last { changes.extend([(stay.first_seen, 1), (stay.gone(), -1)]) }
  }

  var size = 0, peak = 0
  for (_, change) in changes.sorted() {
    size += change
    peak = max(peak, size)
  }

  peak
}
