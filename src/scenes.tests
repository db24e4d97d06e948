// Runs the real main on a simulated machine, whose /proc a test changes as it watches.
import sim
import server/scenarios {
  CommandResult, remove_file, set_disk_fault, start_command, wait, write_file,
}
import ./main
import ./process { Process }
import ./samples { dead, running, stat_files }

// The machine has init, and a server with process ID 10.
pub fn with_server(scene: fn()) {
  scenarios.run(main.main, autostart: false, () => {
    put(running(1, 0, "init"))
    put(running(10, 1))
    scene()
  })
}

// For a test of exact times. Reads take none, so the looks are just an interval apart.
pub fn with_instant_server(scene: fn()) {
  sim.set_max_delay(0ms)
  with_server(scene)
}

pub fn put(found: Process) {
  for (path, contents) in stat_files(found) { write_file(path, contents) }
}

pub fn remove(pid: Int) { remove_file("/proc/{pid}/stat") }

// Watches from 0s, while the scene changes the machine. The scene begins 50 ms before the look at
// 1s, so that none of its changes races with a look.
pub fn watch_scene(command_line: Str, scene: fn()) -> CommandResult {
  watcher = start_command(command_line)
  wait(950ms)
  scene()
  exit_code = watcher.wait_for_exit(1m) else panic("the watch ends")
  CommandResult { exit_code, stdout: watcher.stdout(), stderr: watcher.stderr() }
}

// Holds the next look just after it has read this process, and changes the machine meanwhile.
pub fn during_next_look(after_pid: Int, change: fn()) {
  set_disk_fault(:stalled("/proc/{after_pid}/stat"))
  wait(1s)
  change()
  set_disk_fault(:ok)
}

// A job finishes each second. The three that fail are forgotten, and the rest are collected late.
pub fn forget_failed_jobs() {
  for pid in 11..=19 {
    has_failed = pid <= 13
    put(dead(pid, 10, if has_failed { "false" } else { "true" }))
    wait(400ms)
    if not has_failed { remove(pid) }
    wait(600ms)
  }
}
