import ./histories { History }
import ./parents { jobs_at, watch_children }
import ./process { Process }
import ./report { report_on }
import ./samples { dead, running, snapshot_of, watch_of }
import ./simulated { Child }
import ./watch { Watch }
import ./wording { lines_under }

type SmallSize = Int where 0 <= it <= 4

type Gap = Int where 1 <= it <= 6

fn look_with(size: Int) -> List<Process> {
  List.filled_by(size, index => dead(11 + index, 10)) + [running(10, 1)]
}

fn growth_of_looks(looks: [List<Process>]) -> Growth? {
  watched = watch_of(looks)
  measure(watched.parents()[0], watched.times)
}

// The growth of a pile that has these sizes at looks 100 ms apart.
fn growth_of(sizes: [Int]) -> Growth? { growth_of_looks(sizes.map(size => look_with(size))) }

// Three children finish and stay, in a watch of 20s that has no look within the `gap`.
fn growth_with_gap(gap: (Int, Int), finish: Int) -> List<Text> {
  millis = List.filled_by(201, look => look * 100).filter(time => time <= gap.0 or time >= gap.1)
  died = millis.count(time => time < finish)
  history = History {
    times: millis.map(time => Duration.from_ms(time)),
    children: List.filled(3, Child { started: died, died }),
    until: millis.size - 1,
  }

  report = report_on(history.watch())
  [lines_under("Pile", report)[0], lines_under("Commands", report)[1].trim_prefix("  3 leaked; ")]
}

// ---- The trend and the rate ----

expect growth_of([2, 3, 4, 5, 6]) == Growth { change: 4, over: 400ms, trend: :growing }
expect growth_of([0, 0, 0, 1, 1]) == Growth { change: 1, over: 400ms, trend: :growing }
expect growth_of([0, 1, 1, 1, 1]) == Growth { change: 1, over: 400ms, trend: :up }
expect growth_of([0, 2, 4, 0, 2, 4]) == Growth { change: 4, over: 500ms, trend: :up }
expect growth_of([3, 9, 3]) == Growth { change: 0, over: 200ms, trend: :unchanged }
expect growth_of([3, 2, 1]) == Growth { change: -2, over: 200ms, trend: :shrinking }
expect growth_of([3]) is none

// If no child lingered, a pile isn't growing or up, but it can still be unchanged or shrinking.
expect growth_of([0, 0, 0, 0, 1]) is none
expect growth_of([0, 2, 0, 0, 1]) is none
expect growth_of([1, 0, 1]) == Growth { change: 0, over: 200ms, trend: :unchanged }
expect growth_of([2, 0, 1]) == Growth { change: -1, over: 200ms, trend: :shrinking }

test "growth covers only the time that the parent was running" {
  expect growth_of_looks([[], [], look_with(1), look_with(2), [], []])
    == Growth { change: 2, over: 200ms, trend: :growing }
}

test "growth agrees with the pile's size at each look" (
  first: SmallSize,
  middle: List<SmallSize>,
  last: SmallSize,
) {
  sizes = ([first] + middle + [last]).map(size => Int(size))
  if sizes.sum() == 0 { return }

  has_lingered = List.filled_by(sizes.size - 1, at => min(sizes[at], sizes[at + 1])).sum() > 0
  measured = growth_of(sizes)
  expect (measured is none) == (last > first and not has_lingered)

  growth = measured else return
  first_half = sizes[..(sizes.size + 1) / 2]
  expect growth.change == last - first
  expect (growth.trend is :growing) == first_half.all(size => size < last)
}

// ---- The first half of the watch ----

test "the first half is half of the parent's time, and not of the whole watch" {
  expect growth_of_looks([[], [], [], [], look_with(2), look_with(2), look_with(2)])
    == Growth { change: 2, over: 300ms, trend: :up }
}

test "a pile that filled early isn't growing because later looks were missed" {
  expected = "up by 9.0 a minute overall, but no higher than in the first half of the watch"
  expect growth_with_gap((9000, 18_000), finish: 6000) == [expected, expected]
}

test "a pile that filled late is growing, though earlier looks were missed" {
  expected = "growing by 9.0 a minute"
  expect growth_with_gap((1000, 10_000), finish: 12_000) == [expected, expected]
}

test "the first half goes by time, however the looks are spaced and whenever the parent began" (
  before: List<Gap>,
  middle: List<(Gap, SmallSize)>,
  last_gap: Gap,
  last: SmallSize,
) {
  var watched = Watch.new(:whole_machine), now = 0s
  for gap in before {
    watched.observe(now, snapshot_of([]))
    now += 1s * gap
  }

  // The parent's time begins at the last look before it's seen. One child stays throughout.
  watched.observe(now, snapshot_of([]))
  began = now
  var sizes = List<(Duration, Int)>()
  for (gap, others) in middle + [(last_gap, last), (1, last)] {
    now += 1s * gap
    watched.observe(now, snapshot_of(look_with(others + 1)))
    sizes.push((now, others + 1))
  }

  growth = measure(watched.parents()[0], watched.times) else panic("a child lingered")
  first_half = sizes.filter(((time, _)) => time - began <= now - time)
  is_growing = first_half.all(((_, size)) => size < last + 1)
  expect growth == Growth {
    change: last + 1,
    over: now - began,
    trend: if is_growing { :growing } else { :up },
  }
}

// ---- A command's part of the pile ----

test "a part of the pile is measured over all of the parent's time" {
  watched = watch_of([2, 1, 1, 2, 2].map(size => look_with(size)))
  parent = watched.parents()[0]
  [kept, went, came] = parent.pile.stays() else panic("there were three")
  expect measure_part([kept], parent, watched.times)
    == Growth { change: 0, over: 400ms, trend: :unchanged }
  expect measure_part([went], parent, watched.times)
    == Growth { change: -1, over: 400ms, trend: :shrinking }
  expect measure_part([came], parent, watched.times)
    == Growth { change: 1, over: 400ms, trend: :growing }
}

test "a command isn't growing unless one of its own children lingered" {
  converts = jobs_at([7000, 8000]).map(child => Child { ..child, command: "convert" })
  ping = Child { started: 10_000, died: 10_000, command: "ping" }
  report = report_on(watch_children(converts + [ping], 10_000))
  expect lines_under("Pile", report) == ["growing by 18.0 a minute"]
  expect lines_under("Commands", report) == [
    "convert: 0 at the start + 2 arrived - 0 departed = 2 at the end",
    "  0 leaked; growing by 12.0 a minute",
    "  fits best: never collects (2 of 2)",
    "ping: 0 at the start + 1 arrived - 0 departed = 1 at the end",
    "  0 leaked; not watched for long enough to tell whether it's growing",
    "  none lingered",
  ]
}
