import ./process { Process }
import ./samples { dead }

fn zombies_of(processes: [Process]) -> Map<Identity, Zombie> {
  Map.of(processes, found => (found.id, found.as_zombie() else panic("it's dead")))
}

fn pile_after(looks: [List<Int>]) -> Pile {
  var pile = Pile.new()
  for look, pids in looks { pile.update(look, zombies_of(pids.map(pid => dead(pid, 1)))) }
  pile
}

fn history(pile: Pile) -> List<(Int, Look, Look, Outcome)> {
  pile.stays().map(stay => {
    (stay.child.process.id.pid, stay.first_seen, stay.last_seen, stay.outcome)
  })
}

test "records when each child is first and last seen dead" {
  pile = pile_after([[5], [5, 6], [6], [6, 7]])
  expect history(pile) == [(5, 0, 1, :collected), (6, 1, 3, :waiting), (7, 3, 3, :waiting)]
  expect (pile.starting, pile.arrivals, pile.departed.size, pile.waiting.size) == (1, 2, 1, 2)
}

test "a reused process ID is another child" {
  var pile = pile_after([[5]])
  pile.update(1, zombies_of([Process { ..dead(5, 1), id: Identity { pid: 5, started: 900 } }]))
  expect history(pile) == [(5, 0, 0, :collected), (5, 1, 1, :waiting)]
}

test "children that outlast their parent weren't collected by it" {
  var pile = pile_after([[5, 6], [6]])
  pile.orphan_all()
  expect history(pile) == [(5, 0, 0, :collected), (6, 0, 1, :orphaned)]
  expect pile.collected() == 1
}

type FewPids = Int where 2 <= it <= 6

test "each count is what comparing the looks gives" (drawn: List<List<FewPids>>) {
  looks = drawn.map(pids => Set.of(pids.map(pid => Int(pid))))
  var arrivals = 0, departures = 0
  for at in 1..looks.size {
    arrivals += looks[at].difference(looks[at - 1]).size
    departures += looks[at - 1].difference(looks[at]).size
  }

  pile = pile_after(looks.map(pids => pids.keys()))
  expect pile.starting == (looks.first()?.size else 0)
  expect pile.arrivals == arrivals
  expect pile.departed.size == departures
  expect pile.waiting.size == (looks.last()?.size else 0)
}
