// What the explanations are tested against, and the measures that they share.
part of explain

// A look can catch any parent's child between its death and its collection. So only the children
// that lingered are judged, and a crowd of promptly collected ones can't outvote a leak.
pub type Evidence {
  parent: read Parent,
  times: [Duration],
  lingered: List<Stay>,
  collected: List<Stay>,           // Those of `lingered` that the parent collected.
  collections: List<Look>,         // When it collected them. The lists of looks are all sorted.
  prompt_collections: List<Look>,  // When it collected a child that didn't linger.
}
  claim @collected == @lingered.filter(stay => stay.is_collected())
  claim @lingered.size == count_lingering(@parent, _ => true)
  claim @lingered.count(stay => not stay.is_collected())
    == count_lingering(@parent, stay => stay.outcome is not :collected)
  claim @lingered.count(stay => is_in_turn(stay, @parent.overtaken))
    == count_lingering(@parent, stay => is_in_turn(stay, @parent.overtaken))

pub fn gather(parent: Parent, times: [Duration]) -> Evidence {
  claim identical(result.parent, parent)

  lingered = parent.pile.stays().filter(stay => stay.has_lingered())
  spec stays = parent.pile.stays()
  prove lingered.size == stays.count(stay => stay.last_seen > stay.first_seen)
  prove lingered.count(stay => not stay.is_collected())
    == count_lingering(parent, stay => stay.outcome is not :collected)
  prove lingered.count(stay => is_in_turn(stay, parent.overtaken))
    == stays.count(stay => stay.last_seen > stay.first_seen and is_in_turn(stay, parent.overtaken))
  prove lingered.count(stay => is_in_turn(stay, parent.overtaken))
    == count_lingering(parent, stay => is_in_turn(stay, parent.overtaken))
  collected = lingered.filter(stay => stay.is_collected())
  collections = collected.map(stay => stay.gone()).sorted()
  prompt_collections = parent.pile.departed
    .filter(stay => stay.is_collected() and not stay.has_lingered())
    .map(stay => stay.gone())
    .sorted()
  Evidence { parent, times, lingered, collected, collections, prompt_collections }
}

fn Evidence.wait(self, stay: Stay) -> Duration { stay.wait(@times) }

// Counts the children that went as expected, and those that still may.
fn Evidence.count_expected(self, stays: [Stay], went_as_expected: fn(Stay) -> Bool) -> Int {
  patience = @patience() else panic("it was offered because a child was collected")
  stays.count(stay => {
    if stay.is_collected() { went_as_expected(stay) } else { @wait(stay) <= patience }
  })
}

// An explanation that expects a child to be collected has to give up on it at some point, or it
// would account for every leak too. Returns none if the parent was never seen to collect.
fn Evidence.patience(self) -> Duration? { (try @collected.map(stay => @wait(stay)).max()) * 2 }

fn Evidence.is_most_collections(self, count: Int) -> Bool { count * 4 >= @collected.size * 3 }

// Counts the sorted `looks` that are from `first` to `last`.
fn count_between(looks: [Look], first: Look, last: Look) -> Int {
  looks[looks.partition_point(look => look < first)..].partition_point(look => look <= last)
}

fn median<T: Ordered + Copy>(values: [T]) -> T? { values.sorted().get(values.size / 2) }
