import ./samples { dead, headless, reborn, running, server, snapshot_of, watch_of }

const init = running(1, 0, "init")

data Counts {
  pid: Int,
  starting: Int = 0,
  arrivals: Int = 0,
  collected: Int = 0,
  orphaned: Int = 0,
  final: Int = 0,
}

type SmallPid = Int where 1 <= it <= 5
type Life = alive | without_main_thread | finished
data Drawn { pid: SmallPid, parent_pid: SmallPid, life: Life, is_reused: Bool }

fn counts(watch: Watch) -> List<Counts> {
  watch.parents().sorted_by(parent => (parent.id.pid, parent.id.started)).map(parent => Counts {
    pid: parent.id.pid,
    starting: parent.pile.starting,
    arrivals: parent.pile.arrivals,
    collected: parent.pile.collected(),
    orphaned: parent.pile.departed.size - parent.pile.collected(),
    final: parent.pile.waiting.size,
  })
}

fn drawn_process(drawn: Drawn) -> Process {
  sample = match drawn.life {
    :alive => running(drawn.pid, drawn.parent_pid)
    :without_main_thread => headless(drawn.pid, drawn.parent_pid)
    :finished => dead(drawn.pid, drawn.parent_pid)
  }

  Process {
    ..sample,
    id: Identity { pid: drawn.pid, started: if drawn.is_reused { 900 } else { 500 } },
  }
}

// A parent is exiting if one of the zombies that it had now belongs to another process.
fn is_handing_on(before: Watch, id: Identity, now: [Drawn]) -> Bool {
  before.parents().any(
    parent => parent.id == id and now.any(drawn => {
      parent.pile.waiting.has(drawn_process(drawn).id) and drawn.parent_pid != id.pid
    })
  )
}

// ---- Which zombies are in a parent's pile ----

test "each parent has its own pile" {
  watch = watch_of([
    [init, server, dead(11, 10), dead(20, 1)],
    [init, server, dead(11, 10), dead(12, 10), running(13, 10)],
  ])
  expect counts(watch) == [
    Counts { pid: 1, starting: 1, collected: 1 },
    Counts { pid: 10, starting: 1, arrivals: 1, final: 2 },
  ]
  expect watch.pids_with_zombies() == [10]
}

test "a child whose main thread has ended arrives only when its last thread does" {
  expect counts(watch_of([[server, headless(11, 10)], [server, headless(11, 10)]])) == []

  watch = watch_of([[server, headless(11, 10)], [server, dead(11, 10)]])
  expect counts(watch) == [Counts { pid: 10, arrivals: 1, final: 1 }]
}

test "a parent whose main thread has ended is still a parent" {
  watch = watch_of([[init, server, dead(11, 10)], [init, headless(10, 1), dead(11, 10)]])
  expect counts(watch) == [Counts { pid: 10, starting: 1, final: 1 }]
}

test "after any looks, each pile is the finished children that the last look found" (
  earlier: List<List<Drawn>>,
  last: List<Drawn>,
) {
  watch = watch_of((earlier + [last]).map(look => look.map(drawn => drawn_process(drawn))))
  before = watch_of(earlier.map(look => look.map(drawn => drawn_process(drawn))))
  table_now = Map.of(last, drawn => (drawn.pid, drawn)).values()
  for pid in 1..=5 {
    is_alive = table_now.any(drawn => {
      drawn.pid == pid
        and drawn.life is not :finished
        and not is_handing_on(before, drawn_process(drawn).id, table_now)
    })

    // A child from before the ID was reused belongs to the earlier process.
    is_reused = table_now.any(drawn => drawn.pid == pid and drawn.is_reused)
    own = table_now.filter(drawn => drawn.parent_pid == pid and (drawn.is_reused or not is_reused))
    expected = own.count(drawn => is_alive and drawn.life is :finished)
    piles = counts(watch).filter(pile => pile.pid == pid)
    expect piles.sum(pile => pile.final) == expected
    expect piles.sum(pile => pile.starting + pile.arrivals - pile.collected - pile.orphaned)
      == expected
  }
}

// ---- Exits and reused process IDs ----

test "when a parent exits, its zombies leave its pile and join the next one's" {
  watch = watch_of([[init, server, dead(11, 10), dead(12, 10)], [init, dead(10, 1), dead(11, 1)]])
  expect counts(watch)
    == [Counts { pid: 1, arrivals: 2, final: 2 }, Counts { pid: 10, starting: 2, orphaned: 2 }]
}

test "a parent that's caught handing its zombies on didn't collect them" {
  watch = watch_of([
    [init, server, dead(11, 10), dead(12, 10)],
    [init, server, dead(11, 1), dead(12, 10)],
  ])
  expect counts(watch)
    == [Counts { pid: 1, arrivals: 1, final: 1 }, Counts { pid: 10, starting: 2, orphaned: 2 }]
}

test "a new parent with an old process ID starts a new history" {
  successor = reborn(server)
  watch = watch_of([[server, dead(11, 10)], [successor, dead(11, 10), reborn(dead(12, 10))]])
  expect counts(watch)
    == [Counts { pid: 10, starting: 1, orphaned: 1 }, Counts { pid: 10, arrivals: 1, final: 1 }]
  expect Watch.new(:trees([server.id])).has_lost_its_roots(snapshot_of([successor]))
}

// ---- What's watched ----

test "a tree includes new descendants and those that lose their parent, and nothing else" {
  watch = watch_of(
    [
      [init, server, dead(20, 1)],
      [init, server, running(11, 10), running(12, 11), dead(13, 12)],
      [init, server, running(12, 1), dead(13, 12), dead(14, 12)],
    ],
    :trees([server.id]),
  )
  expect counts(watch) == [Counts { pid: 12, arrivals: 2, final: 2 }]
}

test "a zombie whose parent is out of sight is counted as hidden" {
  expect watch_of([[init, dead(11, 0), dead(12, 1)]]).hidden == 1
  expect watch_of([[init, reborn(server), dead(11, 10)]]).hidden == 1
  expect watch_of([[init, server, dead(11, 0)]], :trees([server.id])).hidden == 0
}

// ---- What's recorded of a parent ----

test "a parent goes by its latest name" {
  watch = watch_of([[running(10, 1, "sh"), dead(11, 10)], [server, dead(11, 10)]])
  expect watch.parents().map(parent => parent.name) == ["server"]
}

test "records when a parent starts children, and how long it was watched" {
  [parent] = watch_of([
    [init],
    [init],
    [init, server, running(11, 10)],
    [init, server, dead(11, 10)],
    [init, server, running(12, 10), dead(13, 10)],
    [init],
  ]).parents() else panic("there's one parent")
  expect (parent.starts, parent.since, parent.until, parent.has_exited) == ([4, 4], 1, 4, true)
}

test "records when a child finishes, even if it's never seen dead" {
  [parent] = watch_of([
    [server, dead(11, 10), running(12, 10), running(13, 10)],
    [server, dead(11, 10), dead(12, 10), headless(13, 10)],
    [server, dead(11, 10), dead(12, 10)],
    [server, dead(14, 10)],
  ]).parents() else panic("there's one parent")
  expect parent.finishes == [0, 1, 2, 3]
}

test "every zombie that joins a pile is a finish for that parent, wherever it came from" (
  looks: List<List<Drawn>>,
) {
  for parent in watch_of(looks.map(look => look.map(drawn => drawn_process(drawn)))).parents() {
    for look in 0..looks.size {
      expect parent.finishes.count(finish => finish == look)
        >= parent.pile.stays().count(stay => stay.first_seen == look)
    }
  }
}
