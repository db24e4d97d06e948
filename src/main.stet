// uncollected
//
// Lists the machine's zombie processes.
import io
import ./procfs

fn main() -> u8 {
  snapshot = procfs.take_snapshot() catch e { return io.report(2, "uncollected: {e}") }
  for pid, found in snapshot.processes {
    if found.as_zombie() is not none { Console.print("{pid}, child of {found.parent_pid}") }
  }

  0
}
