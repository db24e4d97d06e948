// "Collects one behind": each child waits until another starts, or until another finishes.
part of explain

// What another child does that makes a parent collect an earlier one.
pub table Trigger | verb: Str {
  start           | "starts"
  finish          | "finishes"
}

// Each child waits until another starts, or until another finishes. A parent that has missed a
// SIGCHLD or two is further behind, but still collects one child for each of them.
fn Evidence.one_behind(self) -> Fit? {
  claim if result is some(fit) {
    fit.explanation is :one_behind(_) and fit.children <= @count_in_turn(@lingered)
  }

  scores = Trigger.all.filter_map(trigger => (trigger, (try @waiting_on(trigger, @lingered)).size))
  children = try scores.map(score => score.1).max()
  triggers = scores.filter(score => score.1 == children).map(score => score.0)
  Fit { explanation: :one_behind(triggers), children }
}

// Returns the `stays` that went at a trigger or are still waiting for one, and that didn't miss
// their turn: they weren't overtaken, and didn't sit through a trigger at which nothing was
// collected.
fn Evidence.waiting_on(self, trigger: Trigger, stays: [Stay]) -> List<Stay>? {
  claim if result is some(fitting) { fitting.size <= @count_in_turn(stays) }

  triggers = @looks_with(trigger)

  // Several that go at one finish are just what a threshold looks like.
  may_sweep = trigger is :start and not @is_busy(trigger)

  // A lone zombie is just what an idle parent that's one behind would have. A larger pile suggests
  // this mistake only if it has been seen to happen.
  was_seen =
    @collected.any(stay => not @was_overtaken(stay) and @went_at(stay, triggers, may_sweep))
  if @lingered.size > 1 and not was_seen { return none }

  ignored = triggers.filter(look => count_near(@collections, look) == 0)
  stays.filter(stay => {
    was_passed_over = count_between(ignored, @first_chance(stay), stay.last_seen - 1) > 0
    not was_passed_over
      and not @was_overtaken(stay)
      and (not stay.is_collected() or @went_at(stay, triggers, may_sweep))
  })
}

fn Evidence.was_overtaken(self, stay: Stay) -> Bool { @overtaken.has(stay.child.process.id) }

// Returns the first look whose trigger could have been this child's turn. An earlier one may have
// gone to a child that didn't linger, but was dead no later and so was ahead of it.
fn Evidence.first_chance(self, stay: Stay) -> Look {
  next = stay.first_seen + 1
  ahead = @prompt_collections[..@prompt_collections.partition_point(look => look <= next)]
  if ahead.last() is some(gone) { max(next, gone + 2) } else { next }
}

fn Evidence.mostly_follows(self, trigger: Trigger) -> Bool {
  fitting = @waiting_on(trigger, @lingered) else return false
  @is_most_collections(fitting.count(stay => stay.is_collected())) and not @is_busy(trigger)
}

// If most looks that children wait through have a trigger, collections fall next to one by chance,
// and that shows nothing.
fn Evidence.is_busy(self, trigger: Trigger) -> Bool {
  busy_looks = Set.of(@looks_with(trigger)).keys().sorted()
  looks_waited = @collected.sum(stay => stay.last_seen - stay.first_seen)
  busy_looks_waited =
    @collected.sum(stay => count_between(busy_looks, stay.first_seen + 1, stay.last_seen))
  busy_looks_waited * 2 > looks_waited
}

fn Evidence.looks_with(self, trigger: Trigger) -> [Look] {
  match trigger {
    :start => @starts
    :finish => @finishes
  }
}

// Returns true if there was a trigger for each of the children that went when this one did. If the
// parent may sweep up all that have finished, one is enough for a child that sat through no other.
fn Evidence.went_at(self, stay: Stay, triggers: [Look], may_sweep: Bool) -> Bool {
  near = count_near(triggers, stay.gone())
  if count_between(@collections, stay.gone(), stay.gone()) <= near { return true }
  may_sweep and near > 0 and count_between(triggers, stay.first_seen + 1, stay.last_seen - 1) == 0
}

// A look can fall between a cause and its effect, and may even read them in the wrong order.
fn count_near(looks: [Look], look: Look) -> Int { count_between(looks, look - 1, look + 1) }
