// A slow, plain version of the rules for scores, leaks and commands. It works from what happened to
// each child, and calls nothing in the program, so keep it apart from the code that it checks,
// however alike they look.
import ./explain { Explanation, Fit, Trigger }
import ./growth { Growth }
import ./histories { History }
import ./simulated { Child }

// Returns each explanation that's offered and that accounts for some child.
pub fn fits(history: History) -> List<Fit> {
  offered = [history.never_fit(), history.late_fit(), history.batch_fit(), history.behind_fit()]
  offered.filter_map(fit => fit).filter(fit => fit.children > 0)
}

pub fn seen_dead(history: History) -> List<Child> {
  history.children.filter(child => history.looks_dead(child).size >= 1)
}

pub fn lingering(history: History) -> List<Child> {
  history.children.filter(child => history.looks_dead(child).size >= 2)
}

pub fn exits_with_lingering_child(history: History) -> Bool {
  history.until + 1 < history.times.size and not history.left().is_empty()
}

// It was still there when a child that was born after its death had come and gone.
pub fn is_overtaken(history: History, child: Child) -> Bool {
  history.children.any(other => {
    other.collected is some(gone)
      and child.died < other.started < gone
      and history.looks_dead(child).has(gone)
  })
}

pub fn leak_limit(history: History) -> Duration {
  collected = seen_dead(history).filter(child => child.is_gone_by(history.until))
  collected.map(child => history.wait(child) * 2).filter(limit => limit > 5s).max() else 5s
}

pub fn leaked(history: History, limit: Duration) -> List<Child> {
  seen_dead(history)
    .filter(child => not child.is_gone_by(history.until) and history.wait(child) > limit)
}

// Returns each explanation that's offered for the parent, with its score for one command.
pub fn command_fits(history: History, command: Str) -> List<Fit> {
  offered = fits(history)
  best_first = offered.sorted_by(fit => offered.any(other => other.children > fit.children))
  own = lingering(history).filter(child => child.command == command)
  best_first.map(fit => Fit { ..fit, children: history.accounted_for(fit.explanation, own) })
}

pub fn command_growth(history: History, command: Str) -> Growth? {
  if history.until == 0 { return none }

  own = history.children.filter(child => child.command == command)
  sizes = history.looks().map(look => own.count(child => child.is_zombie_at(look)))
  last = sizes[history.until]
  if last > sizes[0] and not own.any(child => lingering(history).has(child)) { return none }

  var growth = Growth { change: last - sizes[0], over: history.times[history.until], trend: :up }
  if last < sizes[0] { growth.trend = :shrinking }
  if last == sizes[0] { growth.trend = :unchanged }
  first_half =
    history.looks().filter(look => history.times[look] <= growth.over - history.times[look])
  if first_half.all(look => sizes[look] < last) { growth.trend = :growing }
  growth
}

fn History.accounted_for(self, explanation: Explanation, own: [Child]) -> Int {
  went = own.filter(child => child.is_gone_by(@until))
  expected = own.count(child => not child.is_gone_by(@until) and @is_still_expected(child))
  match explanation {
    :never_collects(_) => own.size - went.size
    :late(delay) => went.count(child => @is_on_time(child, delay)) + expected
    :late_unevenly(_, _) => went.size + expected
    :in_batches(_, _) => went.count(child => @is_batched(child)) + expected
    :one_behind(triggers) => {
      behind = triggers.filter_map(trigger => @behind(trigger))
      behind.map(children => own.count(child => children.has(child))).max() else panic("it has one")
    }
  }
}

fn Child.gone(self) -> Int { @collected else panic("it was collected") }

fn History.looks(self) -> List<Int> { List.filled_by(@until + 1, look => look) }

fn History.looks_dead(self, child: Child) -> List<Int> {
  @looks().filter(look => child.is_zombie_at(look))
}

fn History.collected(self) -> List<Child> {
  lingering(self).filter(child => child.is_gone_by(@until))
}

fn History.left(self) -> List<Child> {
  lingering(self).filter(child => not child.is_gone_by(@until))
}

fn History.wait(self, child: Child) -> Duration {
  @times[min(child.collected else @until, @until)] - @times[child.died]
}

fn History.collections_at(self, look: Int) -> Int {
  @collected().count(child => child.collected == look)
}

// Counts the uncollected children that "late" and "in batches" still expect to go.
fn History.still_expected(self) -> Int { @left().count(child => @is_still_expected(child)) }

fn History.is_still_expected(self, child: Child) -> Bool {
  @collected().any(other => @wait(child) <= @wait(other) * 2)
}

fn History.is_three_quarters(self, count: Int) -> Bool {
  F64(count) >= 0.75 * F64(@collected().size)
}

// Of two in the middle, it's the greater.
fn middle<T: Ordered + Copy>(values: [T]) -> T? {
  values.filter(value => values.count(other => other < value) <= values.size / 2).max()
}

fn History.never_fit(self) -> Fit? {
  oldest = try @left().min_by(child => child.died)
  Fit { explanation: :never_collects(@wait(oldest)), children: @left().size }
}

fn History.late_fit(self) -> Fit? {
  waits = @collected().map(child => @wait(child))
  uneven = Fit {
    explanation: :late_unevenly(try waits.min(), try waits.max()),
    children: waits.size + @still_expected(),
  }

  steady = @steady_fit()
  has_pattern = @is_three_quarters(@batched()) or Trigger.all.any(trigger => @follows(trigger))
  if @collected().all(child => child.died == 0) { return uneven }
  if has_pattern or steady?.children == uneven.children { steady } else { uneven }
}

fn History.steady_fit(self) -> Fit? {
  delay = try middle(@collected().filter(child => child.died > 0).map(child => @wait(child)))
  on_time = @collected().count(child => @is_on_time(child, delay))
  Fit { explanation: :late(delay), children: on_time + @still_expected() }
}

fn History.is_on_time(self, child: Child, delay: Duration) -> Bool {
  at_least = @times[child.gone() - 1] - @times[child.died]
  at_most = if child.died == 0 { 24h } else { @times[child.gone()] - @times[child.died - 1] }
  at_least * 10 <= delay * 11 and at_most * 10 >= delay * 9
}

// Returns how many lingering children went in the batch that begins at this look, if one does.
fn History.batch_at(self, look: Int) -> Int? {
  match [-1, 0, 1, 2].map(offset => @collections_at(look + offset)) {
    [0, only, 0, _] if only >= 2 => only
    [0, first, second, 0] if first > 0 and second > 0 and first + second >= 3 => first + second
    else => none
  }
}

fn History.batched(self) -> Int { @looks().filter_map(look => @batch_at(look)).sum() }

fn History.is_batched(self, child: Child) -> Bool {
  @batch_at(child.gone()) is not none or @batch_at(child.gone() - 1) is not none
}

fn History.size_of_batch_at(self, look: Int) -> Int? {
  _ = try @batch_at(look)
  last = if @collections_at(look + 1) > 0 { look + 1 } else { look }
  seen_dead(self).count(child => child.collected is some(gone) and look <= gone <= last)
}

fn History.batch_fit(self) -> Fit? {
  size = try middle(@looks().filter_map(look => @size_of_batch_at(look)))
  begins = @looks().filter(look => @batch_at(look) is not none).map(look => @times[look])
  period = middle(List.filled_by(begins.size - 1, at => begins[at + 1] - begins[at]))
  Fit { explanation: :in_batches(size, period), children: @batched() + @still_expected() }
}

// A child that comes and goes between two looks can't be known about.
fn History.triggers_at(self, trigger: Trigger, look: Int) -> Int {
  @children.count(child => {
    at = if trigger is :start { child.started } else { child.died }
    at == look and look <= @until and child.is_there_at(child.started)
  })
}

fn History.went_on(self, trigger: Trigger, child: Child) -> Bool {
  [-1, 0, 1].sum(offset => @triggers_at(trigger, child.gone() + offset))
      >= @collections_at(child.gone())
    or trigger is :start and @went_on_next_start(child) and not @is_busy(:start)
}

fn History.went_on_next_start(self, child: Child) -> Bool {
  next = @looks().first_where(look => look > child.died and @triggers_at(:start, look) > 0)
  next is some(look) and (look - child.gone()).abs() <= 1
}

// A trigger at its first or last look as a zombie may have come before its death, or have ended it.
fn History.was_passed_over(self, trigger: Trigger, child: Child) -> Bool {
  looks = @looks_dead(child)
  ahead = seen_dead(self).filter(other => other.died <= child.died and other.is_gone_by(@until))
  looks[1..looks.size - 1].any(look => {
    @triggers_at(trigger, look) > 0
      and (@collected() + ahead).all(other => (other.gone() - look).abs() > 1)
  })
}

fn History.behind(self, trigger: Trigger) -> List<Child>? {
  went = @collected().filter(child => @went_on(trigger, child))
  if went.all(child => is_overtaken(self, child)) and lingering(self).size != 1 { return none }
  (went + @left()).filter(child => {
    not is_overtaken(self, child) and not @was_passed_over(trigger, child)
  })
}

fn History.follows(self, trigger: Trigger) -> Bool {
  behind = @behind(trigger) else return false
  @is_three_quarters(behind.count(child => child.is_gone_by(@until))) and not @is_busy(trigger)
}

fn History.is_busy(self, trigger: Trigger) -> Bool {
  waiting_looks = @collected().flat_map(child => copy @looks_dead(child)[1..])
  busy = waiting_looks.count(look => @triggers_at(trigger, look) > 0)
  busy > waiting_looks.size - busy
}

fn History.behind_fit(self) -> Fit? {
  children = try Trigger.all.filter_map(trigger => @behind(trigger)?.size).max()
  triggers = Trigger.all.filter(trigger => @behind(trigger)?.size == children)
  Fit { explanation: :one_behind(triggers), children }
}
