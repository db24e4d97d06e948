// Tests a parent's history against the common mistakes. Each explanation is scored by the number of
// children whose fate it accounts for.
import ./pile { Look, Stay }
import ./process { Identity }
import ./watch { Parent }

pub type Explanation =
  | never_collects(longest_wait: Duration)
  | late(delay: Duration)
  | late_unevenly(shortest: Duration, longest: Duration)
  | in_batches(size: Int, period: Duration?)  // It takes two batches to show a period.
  | one_behind(triggers: List<Trigger>)

// What another child does that makes a parent collect an earlier one.
pub table Trigger | verb: Str {
  start           | "starts"
  finish          | "finishes"
}

pub data Fit { explanation: Explanation, children: Int }

pub data Verdict {
  lingered: Int,  // The children that were seen dead at two looks or more.
  best: List<Fit>,
  others: List<Fit>,
}

// A look can catch any parent's child between its death and its collection. So only the children
// that lingered are judged, and a crowd of promptly collected ones can't outvote a leak.
pub type Evidence {
  times: [Duration],
  lingered: List<Stay>,
  collected: List<Stay>,          // Those of `lingered` that the parent collected.
  collections: List<Look>,        // When it collected them. The lists of looks are all sorted.
  brief_collections: List<Look>,  // When it collected a child that was seen dead just once.
  starts: [Look],
  finishes: [Look],
  overtaken: read Set<Identity>,
}
  claim @collected == @lingered.filter(stay => stay.is_collected())

// The number of a parent's children that were zombies at two looks or more, and that pass the test.
spec fn count_lingering(parent: Parent, passes: fn(Stay) -> Bool) -> Int {
  (parent.pile.departed + parent.pile.waiting.values()).count(
    stay => stay.last_seen > stay.first_seen and passes(stay)
  )
}

spec fn is_in_turn(stay: Stay, overtaken: Set<Identity>) -> Bool {
  not overtaken.has(stay.child.process.id)
}

spec fn Evidence.count_in_turn(self, stays: [Stay]) -> Int {
  stays.count(stay => is_in_turn(stay, @overtaken))
}

pub fn judge(parent: Parent, times: [Duration]) -> Verdict {
  spec uncollected = count_lingering(parent, stay => stay.outcome is not :collected)
  spec offered = result.best + result.others
  claim result.lingered == count_lingering(parent, _ => true)
  claim every fit in offered { 1 <= fit.children <= result.lingered }
  claim every fit in result.best {
    every other in offered { other.children <= fit.children }
  }

  claim every fit in result.others {
    any other in result.best { other.children > fit.children }
  }

  // A leak is never hidden: "never collects" is offered, and scores exactly the children left.
  claim (uncollected > 0) == any fit in offered { fit.explanation is :never_collects(_) }
  claim every fit in offered {
    if fit.explanation is :never_collects(_) { fit.children == uncollected }
  }

  // A parent that collected nothing, even one that has exited, is never said to be late or in
  // batches.
  claim if uncollected == result.lingered {
    every fit in offered { fit.explanation is :never_collects(_) | :one_behind(_) }
  }

  // A child that stayed while a later one came and went never counts for "one behind".
  claim every fit in offered {
    if fit.explanation is :one_behind(_) {
      fit.children <= count_lingering(parent, stay => is_in_turn(stay, parent.overtaken))
    }
  }

  evidence = gather(parent, times)
  prove evidence.collected.size + uncollected == evidence.lingered.size
  fits = evidence.fits().filter(fit => fit.children > 0)
  verdict = rank(evidence.lingered.size, fits)
  prove every fit in verdict.best + verdict.others { fits.has(fit) }
  verdict
}

// Judges some of a parent's children, such as one command's, by the explanations in the parent's
// own verdict. Delays, batches, starts and finishes are still the whole parent's.
pub fn Evidence.judge_part(self, stays: [Stay], whole: Verdict) -> Verdict {
  spec own = stays.filter(stay => stay.last_seen > stay.first_seen)
  spec scored =
    (whole.best + whole.others).map(fit => Fit { ..fit, children: @score(fit.explanation, own) })
  claim result.lingered == own.size

  // The best are exactly those that account for a child and that no other outscores.
  claim every fit in result.best { scored.has(fit) }
  claim every fit in scored {
    result.best.has(fit)
      == (fit.children > 0 and scored.all(other => other.children <= fit.children))
  }

  lingered = stays.filter(stay => stay.has_lingered())
  fits = (whole.best + whole.others).map(fit => Fit {
    ..fit,
    children: @score(fit.explanation, lingered),
  })

  rank(lingered.size, fits.filter(fit => fit.children > 0))
}

pub fn gather(parent: Parent, times: [Duration]) -> Evidence {
  claim result.lingered.size == count_lingering(parent, _ => true)
  claim result.lingered.count(stay => not stay.is_collected())
    == count_lingering(parent, stay => stay.outcome is not :collected)
  claim result.count_in_turn(result.lingered)
    == count_lingering(parent, stay => is_in_turn(stay, parent.overtaken))

  lingered = parent.pile.stays().filter(stay => stay.has_lingered())
  spec stays = parent.pile.stays()
  prove lingered.size == stays.count(stay => stay.last_seen > stay.first_seen)
  collected = lingered.filter(stay => stay.is_collected())
  collections = collected.map(stay => stay.gone()).sorted()
  brief_collections = parent.pile.departed
    .filter(stay => stay.is_collected() and not stay.has_lingered())
    .map(stay => stay.gone())
    .sorted()
  Evidence {
    times,
    lingered,
    collected,
    collections,
    brief_collections,
    starts: parent.starts,
    finishes: parent.finishes,
    overtaken: parent.overtaken,
  }
}

fn rank(lingered: Int, fits: [Fit]) -> Verdict {
  // An explanation is among the best exactly when no other fits better, so ties are all kept.
  claim every fit in fits {
    result.best.has(fit) == fits.all(other => other.children <= fit.children)
  }

  // Nothing is made up or dropped.
  claim result.lingered == lingered
  claim every fit in result.best { fits.has(fit) }
  claim every fit in result.others { fits.has(fit) }
  claim every fit in result.others {
    any other in result.best { other.children > fit.children }
  }

  claim every fit in fits { result.best.has(fit) != result.others.has(fit) }

  most = fits.max_by(fit => fit.children)?.children else 0
  Verdict {
    lingered,
    best: fits.filter(fit => fit.children == most),
    others: fits.filter(fit => fit.children != most),
  }
}

fn Evidence.fits(self) -> List<Fit> {
  spec uncollected = @lingered.count(stay => not stay.is_collected())
  claim every fit in result { fit.children <= @lingered.size }
  claim uncollected == 0 or any fit in result { fit.explanation is :never_collects(_) }
  claim every fit in result {
    match fit.explanation {
      :never_collects(_) => fit.children == uncollected
      :one_behind(_) => fit.children <= @count_in_turn(@lingered)
      else => not @collected.is_empty()
    }
  }

  [@never_collects(), @late(), @in_batches(), @one_behind()].filter_map(fit => fit)
}

// A collection was seen, and the fit counts no more children than there are.
spec fn Evidence.is_backed(self, fit: Fit) -> Bool {
  not @collected.is_empty() and fit.children <= @lingered.size
}

fn Evidence.fit(self, explanation: Explanation) -> Fit {
  Fit { explanation, children: @score(explanation, @lingered) }
}

// Counts the `stays` that an explanation accounts for. They're some or all of those that lingered.
fn Evidence.score(self, explanation: Explanation, stays: [Stay]) -> Int {
  claim result <= stays.size
  claim if explanation is :one_behind(_) { result <= @count_in_turn(stays) }
  claim if explanation is :never_collects(_) {
    result == stays.count(stay => not stay.is_collected())
  }

  match explanation {
    :never_collects(_) => stays.count(stay => not stay.is_collected())
    :late(delay) => @count_expected(stays, stay => @could_have_waited(stay, delay))
    :late_unevenly(_, _) => @count_expected(stays, _ => true)
    :in_batches(_, _) => {
      batches = @batches()
      batch_looks = Set.of(batches.map(batch => batch.first) + batches.map(batch => batch.last))
      @count_expected(stays, stay => batch_looks.has(stay.gone()))
    }
    :one_behind(triggers) => {
      scores = triggers.filter_map(trigger => @waiting_on(trigger, stays)?.size)
      scores.max() else panic("it was offered for some trigger")
    }
  }
}

// Counts the children that went as expected, and those that still may.
fn Evidence.count_expected(self, stays: [Stay], went_as_expected: fn(Stay) -> Bool) -> Int {
  patience = @patience() else panic("it was offered because a child was collected")
  stays.count(stay => {
    if stay.is_collected() { went_as_expected(stay) } else { @wait(stay) <= patience }
  })
}

fn Evidence.wait(self, stay: Stay) -> Duration { stay.wait(@times) }

// An explanation that expects a child to be collected has to give up on it at some point, or it
// would account for every leak too. Returns none if the parent was never seen to collect.
fn Evidence.patience(self) -> Duration? { (try @collected.map(stay => @wait(stay)).max()) * 2 }

fn Evidence.never_collects(self) -> Fit? {
  spec uncollected = @lingered.count(stay => not stay.is_collected())
  claim (result is none) == (uncollected == 0)
  claim if result is some(fit) {
    fit.explanation is :never_collects(_) and fit.children == uncollected
  }

  longest_wait =
    try @lingered.filter(stay => not stay.is_collected()).map(stay => @wait(stay)).max()
  @fit(:never_collects(longest_wait))
}

// Almost any history is late if the delay may vary freely, so that would tie with every real
// pattern. It may vary only if the parent's collections follow no other pattern, or if no delay
// could be measured, since then they all fit a steady one that's longer than the watch.
fn Evidence.late(self) -> Fit? {
  claim if result is some(fit) {
    fit.explanation is :late(_) | :late_unevenly(_, _) and @is_backed(fit)
  }

  steady = @late_steadily()
  has_pattern = @mostly_batches() or Trigger.all.any(trigger => @mostly_follows(trigger))
  if has_pattern and steady is not none { return steady }

  uneven = try @late_unevenly()
  if steady?.children == uneven.children { steady } else { uneven }
}

fn Evidence.is_most_collections(self, count: Int) -> Bool { count * 4 >= @collected.size * 3 }

fn Evidence.late_unevenly(self) -> Fit? {
  claim if result is some(fit) { fit.explanation is :late_unevenly(_, _) and @is_backed(fit) }

  waits = @collected.map(stay => @wait(stay))
  @fit(:late_unevenly(try waits.min(), try waits.max()))
}

// Each child is collected the same time after it dies.
fn Evidence.late_steadily(self) -> Fit? {
  claim if result is some(fit) { fit.explanation is :late(_) and @is_backed(fit) }

  timed = @collected.filter(stay => not stay.was_there_at_start())
  delay = try median(timed.map(stay => @wait(stay)))
  @fit(:late(delay))
}

// A child died, and was collected, somewhere between two looks. Timers aren't exact either.
fn Evidence.could_have_waited(self, stay: Stay, delay: Duration) -> Bool {
  slack = delay / 10
  if @times[stay.last_seen] - @times[stay.first_seen] > delay + slack { return false }
  stay.was_there_at_start() or @times[stay.gone()] - @times[stay.first_seen - 1] >= delay - slack
}

// Several children are collected together, and then none for a while.
fn Evidence.in_batches(self) -> Fit? {
  claim if result is some(fit) { fit.explanation is :in_batches(_, _) and @is_backed(fit) }

  batches = @batches()
  size = try median(batches.map(batch => @size_of(batch)))
  gaps = List.filled_by(
    batches.size - 1,
    at => @times[batches[at + 1].first] - @times[batches[at].first],
  )

  @fit(:in_batches(size, median(gaps)))
}

fn Evidence.batches(self) -> List<Run> { runs_of(@collections).filter(run => run.is_batch()) }

// Only the children that lingered show where a batch is, but its size includes all that were seen.
fn Evidence.size_of(self, batch: Run) -> Int {
  batch.children + count_between(@brief_collections, batch.first, batch.last)
}

fn Evidence.mostly_batches(self) -> Bool {
  @is_most_collections(@batches().sum(batch => batch.children))
}

// Looks in a row that each found a child collected.
data Run { first: Look, last: Look, children: Int }

// A look that comes in the middle of a batch splits it in two. But a lone child at each of two
// looks is more likely to be chance, and a longer run is a steady stream.
fn Run.is_batch(self) -> Bool {
  looks = @last - @first + 1
  looks <= 2 and @children > looks
}

fn runs_of(collections: [Look]) -> List<Run> {
  var runs = List<Run>()
  for look in collections {
    if edit runs.last() is some(run) and look <= run.last + 1 {
      run.last = look
      run.children += 1
    } else {
      runs.push(Run { first: look, last: look, children: 1 })
    }
  }

  runs
}

// Each child waits until another starts, or until another finishes. A parent that has missed a
// SIGCHLD or two is further behind, but still collects one child for each of them.
fn Evidence.one_behind(self) -> Fit? {
  claim if result is some(fit) {
    fit.explanation is :one_behind(_) and fit.children <= @count_in_turn(@lingered)
  }

  scores = Trigger.all.filter_map(trigger => (trigger, (try @waiting_on(trigger, @lingered)).size))
  children = try scores.map(score => score.1).max()
  triggers = scores.filter(score => score.1 == children).map(score => score.0)
  Fit { explanation: :one_behind(triggers), children }
}

// Returns the `stays` that went at a trigger or are still waiting for one, and that didn't miss
// their turn: they weren't overtaken, and didn't sit through a trigger at which nothing was
// collected.
fn Evidence.waiting_on(self, trigger: Trigger, stays: [Stay]) -> List<Stay>? {
  claim if result is some(fitting) { fitting.size <= @count_in_turn(stays) }

  triggers = @looks_with(trigger)

  // Several that go at one finish are just what a threshold looks like.
  may_sweep = trigger is :start and not @is_busy(trigger)

  // A lone zombie is just what an idle parent that's one behind would have. A larger pile suggests
  // this mistake only if it has been seen to happen.
  was_seen =
    @collected.any(stay => not @was_overtaken(stay) and @went_at(stay, triggers, may_sweep))
  if @lingered.size > 1 and not was_seen { return none }

  ignored = triggers.filter(look => count_near(@collections, look) == 0)
  stays.filter(stay => {
    was_passed_over = count_between(ignored, @first_chance(stay), stay.last_seen - 1) > 0
    not was_passed_over
      and not @was_overtaken(stay)
      and (not stay.is_collected() or @went_at(stay, triggers, may_sweep))
  })
}

fn Evidence.was_overtaken(self, stay: Stay) -> Bool { @overtaken.has(stay.child.process.id) }

// Returns the first look whose trigger could have been this child's turn. An earlier one may have
// gone to a child that didn't linger, but was dead no later and so was ahead of it.
fn Evidence.first_chance(self, stay: Stay) -> Look {
  next = stay.first_seen + 1
  ahead = @brief_collections[..@brief_collections.partition_point(look => look <= next)]
  if ahead.last() is some(gone) { max(next, gone + 2) } else { next }
}

fn Evidence.mostly_follows(self, trigger: Trigger) -> Bool {
  fitting = @waiting_on(trigger, @lingered) else return false
  @is_most_collections(fitting.count(stay => stay.is_collected())) and not @is_busy(trigger)
}

// If most looks that children wait through have a trigger, collections fall next to one by chance,
// and that shows nothing.
fn Evidence.is_busy(self, trigger: Trigger) -> Bool {
  busy_looks = Set.of(@looks_with(trigger)).keys().sorted()
  looks_waited = @collected.sum(stay => stay.last_seen - stay.first_seen)
  busy_looks_waited =
    @collected.sum(stay => count_between(busy_looks, stay.first_seen + 1, stay.last_seen))
  busy_looks_waited * 2 > looks_waited
}

fn Evidence.looks_with(self, trigger: Trigger) -> [Look] {
  match trigger {
    :start => @starts
    :finish => @finishes
  }
}

// Returns true if there was a trigger for each of the children that went when this one did. If the
// parent may sweep up all that have finished, one is enough for a child that sat through no other.
fn Evidence.went_at(self, stay: Stay, triggers: [Look], may_sweep: Bool) -> Bool {
  near = count_near(triggers, stay.gone())
  if count_between(@collections, stay.gone(), stay.gone()) <= near { return true }
  may_sweep and near > 0 and count_between(triggers, stay.first_seen + 1, stay.last_seen - 1) == 0
}

// A look can fall between a cause and its effect, and may even read them in the wrong order.
fn count_near(looks: [Look], look: Look) -> Int { count_between(looks, look - 1, look + 1) }

// Counts the sorted `looks` that are from `first` to `last`.
fn count_between(looks: [Look], first: Look, last: Look) -> Int {
  looks[looks.partition_point(look => look < first)..].partition_point(look => look <= last)
}

fn median<T: Ordered + Copy>(values: [T]) -> T? { values.sorted().get(values.size / 2) }
