// "Collects one behind": each child waits until another starts, or until another finishes. That
// includes a parent that has missed a SIGCHLD or two, and so is further behind, and one that
// collects all its finished children whenever it starts another.
part of explain

// A look can fall between a trigger and its collection, and may even read them in the wrong order.
// So the two go together if they're at most this many looks apart.
const leeway = 1

// What another child does that makes a parent collect an earlier one.
pub table Trigger | verb: Str {
  start           | "starts"
  finish          | "finishes"
}

// A parent's chances to collect, supposing that it waits for this trigger.
type Turns {
  evidence: read Evidence,
  trigger: Trigger,
  looks: [Look],         // When each turn came.
  unused: List<Look>,    // Those at which no lingering child was collected.
  one_serves_all: Bool,  // The parent may collect any number of children at one turn.
}

fn Evidence.one_behind(self) -> Fit? {
  claim if result is some(fit) {
    fit.explanation is :one_behind(_) and fit.children <= @count_in_turn(@lingered)
  }

  offered = Trigger.all.map(trigger => @turns(trigger)).filter(turns => turns.is_offered())
  best_of(offered, @lingered)
}

fn Evidence.count_behind(self, triggers: [Trigger], stays: [Stay]) -> Int {
  claim result <= @count_in_turn(stays)

  best_of(triggers.map(trigger => @turns(trigger)), stays)?.children
    else panic("it was offered for some trigger")
}

// Returns the fit of the triggers that account for the most `stays`, or none if there's no trigger.
fn best_of(candidates: [Turns], stays: [Stay]) -> Fit? {
  claim if result is some(fit) {
    fit.explanation is :one_behind(_)
      and any turns in candidates { fit.children <= turns.evidence.count_in_turn(stays) }
  }

  scores = candidates.map(turns => (turns.trigger, stays.count(stay => turns.accounts_for(stay))))
  children = try scores.map(((_, score)) => score).max()
  triggers = scores.filter(((_, score)) => score == children).map(((trigger, _)) => trigger)
  Fit { explanation: :one_behind(triggers), children }
}

fn Evidence.mostly_follows(self, trigger: Trigger) -> Bool {
  turns = @turns(trigger)
  @is_most_collections(@collected.count(stay => turns.accounts_for(stay))) and not @is_busy(trigger)
}

fn Evidence.turns(self, trigger: Trigger) -> Turns {
  looks = @looks_with(trigger)
  Turns {
    evidence: self,
    trigger,
    looks,
    unused: distinct(looks).filter(look => count_near(@collections, look) == 0),
    // Several that go at one finish are just what a threshold looks like.
    one_serves_all: trigger is :start and not @is_busy(trigger),
  }
}

// A lone zombie is just what an idle parent that's one behind would have. A larger pile suggests
// this mistake only if it has been seen to happen.
fn Turns.is_offered(self) -> Bool {
  @evidence.lingered.size <= 1
    or @evidence.collected.any(stay => not @was_overtaken(stay) and @went_at_turn(stay))
}

// A child is one behind if it never missed its turn, and either went at one or is still waiting.
fn Turns.accounts_for(self, stay: Stay) -> Bool {
  if @was_overtaken(stay) or @was_passed_over(stay) { return false }
  not stay.is_collected() or @went_at_turn(stay)
}

// It stayed while a child that was born after its death was collected.
fn Turns.was_overtaken(self, stay: Stay) -> Bool {
  @evidence.parent.overtaken.has(stay.child.process.id)
}

// It sat through a turn at which nothing was collected.
fn Turns.was_passed_over(self, stay: Stay) -> Bool {
  next = stay.first_seen + 1

  // A child that didn't linger was ahead of this one if it was gone by the next look. Any turn
  // within the leeway of its collection may have been spent on it.
  prompt = @evidence.prompt_collections
  ahead = prompt[..prompt.partition_point(look => look <= next)]
  first_chance = if ahead.last() is some(gone) { max(next, gone + leeway + 1) } else { next }
  count_between(@unused, first_chance, stay.last_seen - 1) > 0
}

// There was a turn for each of the children that went when this one did. If one turn serves them
// all, it has to be the first that this child had.
fn Turns.went_at_turn(self, stay: Stay) -> Bool {
  near = count_near(@looks, stay.gone())
  if count_between(@evidence.collections, stay.gone(), stay.gone()) <= near { return true }
  @one_serves_all
    and near > 0
    and count_between(@looks, stay.first_seen + 1, stay.last_seen - 1) == 0
}

// If most looks that children wait through have a trigger, collections fall next to one by chance,
// and that shows nothing.
fn Evidence.is_busy(self, trigger: Trigger) -> Bool {
  busy_looks = distinct(@looks_with(trigger))
  looks_waited = @collected.sum(stay => stay.last_seen - stay.first_seen)
  busy_looks_waited =
    @collected.sum(stay => count_between(busy_looks, stay.first_seen + 1, stay.last_seen))
  busy_looks_waited * 2 > looks_waited
}

fn Evidence.looks_with(self, trigger: Trigger) -> [Look] {
  match trigger {
    :start => @parent.starts
    :finish => @parent.finishes
  }
}

// The `looks` have to be sorted.
fn distinct(take looks: List<Look>) -> List<Look> {
  looks.dedup()
  looks
}

fn count_near(looks: [Look], look: Look) -> Int {
  count_between(looks, look - leeway, look + leeway)
}
