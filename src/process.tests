import ./samples { dead, headless, running, stat_line }

test "reads a line that the kernel wrote" {
  line = "2210 (python3) Z 2209 2201 2201 0 -1 4227148 95 0 0 0 0 0 0 0 20 0 1 0 48211 0 0 "
    + "18446744073709551615 0 0 0 0 0 0 0 16781312 2 1 0 0 17 2 0 0 0 0 0 0 0 0 0 0 0 0 0\n"
  id = Identity { pid: 2210, started: 48211 }
  expect parse_stat(line)
    == Process { id, name: "python3", parent_pid: 2209, state: 'Z', threads: 1, is_exiting: true }
}

test "a name can't pass for other fields" {
  sample = running(7, 1, each("", "a) Z 1 (b", "two\nlines", " (", "))"))
  expect parse_stat(stat_line(sample)) == sample
}

test "any process reads back" (
  pid: u32,
  parent_pid: u32,
  name: Text,
  threads: u16,
  started: u32,
  is_exiting: Bool,
) {
  sample = Process {
    id: Identity { pid, started },
    name,
    parent_pid,
    state: 'R',
    threads,
    is_exiting,
  }

  expect parse_stat(stat_line(sample)) == sample
}

test "a name needn't be UTF-8" {
  var line = copy stat_line(running(7, 1, "ab")).bytes
  line[3] = 0xff
  expect parse_stat(line)?.name == "\u{fffd}b"
}

test "an incomplete line is refused" {
  expect parse_stat(each("", "7", "7 (a", "7 (a) Z 1 7 7 0")) is none
}

test "only a process with no thread left running is a zombie" {
  expect dead(7, 1).as_zombie() is not none
  expect running(7, 1).as_zombie() is none
  expect headless(7, 1).as_zombie() is none
}
