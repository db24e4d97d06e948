// "Collects in batches": several children are collected together, and then none for a while.
part of explain

// Looks in a row that each found a child collected.
data Run { first: Look, last: Look, children: Int }

fn Evidence.in_batches(self) -> Fit? {
  claim if result is some(fit) { fit.explanation is :in_batches(_, _) and @is_backed(fit) }

  batches = @batches()
  size = try median(batches.map(batch => @size_of(batch)))
  gaps = List.filled_by(
    batches.size - 1,
    at => @times[batches[at + 1].first] - @times[batches[at].first],
  )

  @fit(:in_batches(size, median(gaps)))
}

fn Evidence.count_batched(self, stays: [Stay]) -> Int {
  batches = @batches()
  batch_looks = Set.of(batches.map(batch => batch.first) + batches.map(batch => batch.last))
  @count_expected(stays, stay => batch_looks.has(stay.gone()))
}

fn Evidence.mostly_batches(self) -> Bool {
  @is_most_collections(@batches().sum(batch => batch.children))
}

fn Evidence.batches(self) -> List<Run> { runs_of(@collections).filter(run => run.is_batch()) }

// Only the children that lingered show where a batch is, but its size includes all that were seen.
fn Evidence.size_of(self, batch: Run) -> Int {
  batch.children + count_between(@prompt_collections, batch.first, batch.last)
}

// A look that comes in the middle of a batch splits it in two. But a lone child at each of two
// looks is more likely to be chance, and a longer run is a steady stream.
fn Run.is_batch(self) -> Bool {
  looks = @last - @first + 1
  looks <= 2 and @children > looks
}

fn runs_of(collections: [Look]) -> List<Run> {
  var runs = List<Run>()
  for look in collections {
    if edit runs.last() is some(run) and look <= run.last + 1 {
      run.last = look
      run.children += 1
    } else {
      runs.push(Run { first: look, last: look, children: 1 })
    }
  }

  runs
}
