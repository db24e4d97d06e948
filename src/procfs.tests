import system { FakeDisk }
import ./samples { dead, exiting, headless, running, stat_files, stat_line }
import ./threads

fn machine() -> FakeDisk {
  var disk = FakeDisk.new()
  disk.write_file("/proc/uptime", "1.00 1.00\n")
  for sample in [running(10, 1), dead(11, 10)] {
    disk.write_file("/proc/{sample.id.pid}/stat", stat_line(sample))
  }

  disk
}

with Fs, Disk, FileInfo, FileControl = machine()

test "reads every process, and nothing else" {
  expect take_snapshot().processes == Map.of_pairs([(10, running(10, 1)), (11, dead(11, 10))])
}

test "a process that goes during the scan is left out" {
  Fs.write_file("/proc/12/other", "")
  Fs.write_file("/proc/13/stat", stat_line(Process { ..dead(13, 0), threads: 0 }))
  Fs.write_file("/proc/14/stat", stat_line(Process { ..dead(14, 10), state: 'X' }))
  expect take_snapshot().processes.keys().sorted() == [10, 11]
}

test "a process that goes while its file is open is left out" {
  Fs.read.answer_next(:failed(:other))
  Fs.read.answer_next(:failed(:missing))
  expect take_snapshot().processes.keys() == [11]
}

test "a read that keeps failing isn't taken for a process that has gone" {
  Fs.read.answer_next(:failed(:other))
  Fs.read.answer_next(:failed(:other))
  expect take_snapshot() fails io.Error { reason: :other, .. }
}

test "a process that may not be read is counted" {
  Fs.denied = ["/proc/10/stat"]
  snapshot = take_snapshot()
  expect snapshot.processes.keys() == [11] and snapshot.unreadable == 1
}

test "a file in another format is a failure" {
  Fs.write_file("/proc/12/stat", "12 what")
  expect take_snapshot() fails BadStat { pid: 12 }
}

test "a parent that exits during the scan is noticed when it's read again" {
  var snapshot = take_snapshot()
  io.remove("/proc/10/stat")
  snapshot.read_again([10, 11, 12])
  expect snapshot.processes.keys() == [11]
}

fn put(found: Process) {
  for (path, contents) in stat_files(found) { Fs.write_file(path, contents) }
}

test "a process is exiting only once all of its threads are" {
  sample = each(
    headless(12, 1),
    exiting(12, 1),
    Process { ..exiting(12, 1), state: 'R' },
    Process { ..exiting(12, 1), state: 'R', threads: 1 },
  )
  put(sample)
  expect take_snapshot().processes.get(12) == sample
}

test "a process whose threads go while they're read has gone" {
  Fs.read.answer_next(:ok(copy stat_line(headless(12, 1)).bytes))
  if each(false, true) { Fs.list.answer_next(:failed(:other)) }
  expect read_process(12) is none
}

test "a thread that was started after the list was read keeps its process running" {
  put(headless(12, 1))
  Fs.list.answer_next(:ok(["12", "13"]))
  expect read_process(12) == headless(12, 1)
}

test "a thread that came and went between the reads may have started another" {
  put(exiting(12, 1))
  Fs.list.answer_next(:ok(["12", "13"]))
  expect read_process(12)?.is_running() == true
}

test "a thread that takes the main one's place keeps its process running" {
  put(running(12, 1))
  Fs.list.answer_next(:ok(["12", "13"]))
  for _ in 0..2 {
    Fs.read.answer_next(:ok(copy stat_line(headless(12, 1)).bytes))
  }

  expect read_process(12) == running(12, 1)
}

test "a process that's read just as another thread replaces the main one hasn't gone" {
  put(running(12, 1))
  old_main_thread = Process { ..dead(12, 0), state: each('X', 'Z'), threads: 0 }
  Fs.read.answer_next(:ok(copy stat_line(old_main_thread).bytes))
  expect read_process(12) == running(12, 1)
}

test "a running thread that's missing from the lists keeps its process running" {
  // The kernel ends a list early if the thread that it has reached goes.
  put(headless(12, 1))
  io.remove_tree("/proc/12/task/1201")
  expect read_process(12) == headless(12, 1)
}

fn is_read_as_running(seed: u32, are_all_exiting: Bool) -> Bool {
  with Fs = threads.Kernel.new(seed, are_all_exiting) {
    read_process(threads.pid)?.is_running() == true
  }
}

test "a process with a running thread is read as running, however its threads come and go" {
  for seed in 0..5000 { expect is_read_as_running(u32(seed), are_all_exiting: false) }
}

test "a process whose threads are all exiting isn't read as running, however they go" {
  for seed in 0..5000 {
    expect not is_read_as_running(u32(seed), are_all_exiting: true)
  }
}
