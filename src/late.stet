// "Collects late": each child goes some time after it dies.
part of explain

// Almost any history is late if the delay may vary freely, so that would tie with every real
// pattern. It may vary only if the parent's collections follow no other pattern, or if no delay
// could be measured, since then they all fit a steady one that's longer than the watch.
fn Evidence.late(self) -> Fit? {
  claim if result is some(fit) {
    fit.explanation is :late(_) | :late_unevenly(_, _) and @is_backed(fit)
  }

  steady = @late_steadily()
  has_pattern = @mostly_batches() or Trigger.all.any(trigger => @mostly_follows(trigger))
  if has_pattern and steady is not none { return steady }

  uneven = try @late_unevenly()
  if steady?.children == uneven.children { steady } else { uneven }
}

fn Evidence.late_unevenly(self) -> Fit? {
  claim if result is some(fit) { fit.explanation is :late_unevenly(_, _) and @is_backed(fit) }

  waits = @collected.map(stay => @wait(stay))
  @fit(:late_unevenly(try waits.min(), try waits.max()))
}

// Each child is collected the same time after it dies.
fn Evidence.late_steadily(self) -> Fit? {
  claim if result is some(fit) { fit.explanation is :late(_) and @is_backed(fit) }

  timed = @collected.filter(stay => not stay.was_there_at_start())
  delay = try median(timed.map(stay => @wait(stay)))
  @fit(:late(delay))
}

// A child died, and was collected, somewhere between two looks. Timers aren't exact either.
fn Evidence.could_have_waited(self, stay: Stay, delay: Duration) -> Bool {
  slack = delay / 10
  if @times[stay.last_seen] - @times[stay.first_seen] > delay + slack { return false }
  stay.was_there_at_start() or @times[stay.gone()] - @times[stay.first_seen - 1] >= delay - slack
}
