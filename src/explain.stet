// Tests a parent's history against the common mistakes. Each explanation is scored by the number of
// children whose fate it accounts for. This file has the verdict, and each explanation's rules are
// in a part of their own.
part evidence, never_collects, late, batches, one_behind

import ./pile { Look, Stay }
import ./process { Identity }
import ./watch { Parent }

pub type Explanation =
  | never_collects(longest_wait: Duration)
  | late(delay: Duration)
  | late_unevenly(shortest: Duration, longest: Duration)
  | in_batches(size: Int, period: Duration?)  // It takes two batches to show a period.
  | one_behind(triggers: List<Trigger>)

pub data Fit { explanation: Explanation, children: Int }

pub data Verdict {
  lingered: Int,  // The children that were seen dead at two looks or more.
  best: List<Fit>,
  others: List<Fit>,
}

// The number of a parent's children that were zombies at two looks or more, and that pass the test.
spec fn count_lingering(parent: Parent, passes: fn(Stay) -> Bool) -> Int {
  (parent.pile.departed + parent.pile.waiting.values()).count(
    stay => stay.last_seen > stay.first_seen and passes(stay)
  )
}

spec fn is_in_turn(stay: Stay, overtaken: Set<Identity>) -> Bool {
  not overtaken.has(stay.child.process.id)
}

spec fn Evidence.count_in_turn(self, stays: [Stay]) -> Int {
  stays.count(stay => is_in_turn(stay, @parent.overtaken))
}

pub fn Evidence.judge(self) -> Verdict {
  spec uncollected = count_lingering(@parent, stay => stay.outcome is not :collected)
  spec offered = result.best + result.others
  claim result.lingered == count_lingering(@parent, _ => true)
  claim every fit in offered { 1 <= fit.children <= result.lingered }
  claim every fit in result.best {
    every other in offered { other.children <= fit.children }
  }

  claim every fit in result.others {
    any other in result.best { other.children > fit.children }
  }

  // A leak is never hidden: "never collects" is offered, and scores exactly the children left.
  claim (uncollected > 0) == any fit in offered { fit.explanation is :never_collects(_) }
  claim every fit in offered {
    if fit.explanation is :never_collects(_) { fit.children == uncollected }
  }

  // A parent that collected nothing, even one that has exited, is never said to be late or in
  // batches.
  claim if uncollected == result.lingered {
    every fit in offered { fit.explanation is :never_collects(_) | :one_behind(_) }
  }

  // A child that stayed while a later one came and went never counts for "one behind".
  claim every fit in offered {
    if fit.explanation is :one_behind(_) {
      fit.children <= count_lingering(@parent, stay => is_in_turn(stay, @parent.overtaken))
    }
  }

  prove @collected.size + uncollected == @lingered.size
  fits = @fits().filter(fit => fit.children > 0)
  verdict = rank(@lingered.size, fits)
  prove every fit in verdict.best + verdict.others { fits.has(fit) }
  verdict
}

// Judges some of a parent's children, such as one command's, by the explanations in the parent's
// own verdict. Delays, batches, starts and finishes are still the whole parent's.
pub fn Evidence.judge_part(self, stays: [Stay], whole: Verdict) -> Verdict {
  spec own = stays.filter(stay => stay.last_seen > stay.first_seen)
  spec scored =
    (whole.best + whole.others).map(fit => Fit { ..fit, children: @score(fit.explanation, own) })
  claim result.lingered == own.size

  // The best are exactly those that account for a child and that no other outscores.
  claim every fit in result.best { scored.has(fit) }
  claim every fit in scored {
    result.best.has(fit)
      == (fit.children > 0 and scored.all(other => other.children <= fit.children))
  }

  lingered = stays.filter(stay => stay.has_lingered())
  fits = (whole.best + whole.others).map(fit => Fit {
    ..fit,
    children: @score(fit.explanation, lingered),
  })

  rank(lingered.size, fits.filter(fit => fit.children > 0))
}

fn rank(lingered: Int, fits: [Fit]) -> Verdict {
  // An explanation is among the best exactly when no other fits better, so ties are all kept.
  claim every fit in fits {
    result.best.has(fit) == fits.all(other => other.children <= fit.children)
  }

  // Nothing is made up or dropped.
  claim result.lingered == lingered
  claim every fit in result.best { fits.has(fit) }
  claim every fit in result.others { fits.has(fit) }
  claim every fit in result.others {
    any other in result.best { other.children > fit.children }
  }

  claim every fit in fits { result.best.has(fit) != result.others.has(fit) }

  most = fits.max_by(fit => fit.children)?.children else 0
  Verdict {
    lingered,
    best: fits.filter(fit => fit.children == most),
    others: fits.filter(fit => fit.children != most),
  }
}

fn Evidence.fits(self) -> List<Fit> {
  spec uncollected = @lingered.count(stay => not stay.is_collected())
  claim every fit in result { fit.children <= @lingered.size }
  claim uncollected == 0 or any fit in result { fit.explanation is :never_collects(_) }
  claim every fit in result {
    match fit.explanation {
      :never_collects(_) => fit.children == uncollected
      :one_behind(_) => fit.children <= @count_in_turn(@lingered)
      else => not @collected.is_empty()
    }
  }

  [@never_collects(), @late(), @in_batches(), @one_behind()].filter_map(fit => fit)
}

// A collection was seen, and the fit counts no more children than there are.
spec fn Evidence.is_backed(self, fit: Fit) -> Bool {
  not @collected.is_empty() and fit.children <= @lingered.size
}

fn Evidence.fit(self, explanation: Explanation) -> Fit {
  Fit { explanation, children: @score(explanation, @lingered) }
}

// Counts the `stays` that an explanation accounts for. They're some or all of those that lingered.
fn Evidence.score(self, explanation: Explanation, stays: [Stay]) -> Int {
  claim result <= stays.size
  claim if explanation is :one_behind(_) { result <= @count_in_turn(stays) }
  claim if explanation is :never_collects(_) {
    result == stays.count(stay => not stay.is_collected())
  }

  match explanation {
    :never_collects(_) => stays.count(stay => not stay.is_collected())
    :late(delay) => @count_expected(stays, stay => @could_have_waited(stay, delay))
    :late_unevenly(_, _) => @count_expected(stays, _ => true)
    :in_batches(_, _) => @count_batched(stays)
    :one_behind(triggers) => @count_behind(triggers, stays)
  }
}
