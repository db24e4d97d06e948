// A simulated /proc with one process, whose threads come and go even in the middle of a read.
import random
import system { At }
import ./process { Process }
import ./samples { running, stat_line }

pub const pid = 12

// `serial` tells the old main thread from the one that takes its ID at an exec.
data Thread { id: Int, serial: Int, is_exiting: Bool }

pub type Kernel {
  rng: random.Rng,
  threads: List<Thread>,  // The main one is first.
  made: Int,
  has_execed: Bool = false,
}

// Unless they're all exiting from the start, some thread is running at every moment.
pub fn Kernel.new(seed: u32, are_all_exiting: Bool) -> Kernel {
  var rng = random.new(seed), threads = List<Thread>()
  count = rng.between(1, 5)
  survivor = rng.below(count)
  for serial in 0..count {
    is_exiting = are_all_exiting or serial != survivor and rng.below(4) > 0
    threads.push(Thread { id: pid + serial, serial, is_exiting })
  }

  Kernel { rng, threads, made: count }
}

fn Kernel.start_thread(edit self) {
  @threads.push(Thread { id: pid + @made, serial: @made, is_exiting: false })
  @made += 1
}

fn Kernel.let_time_pass(edit self) {
  while @rng.below(3) > 0 { @step() }
}

fn Kernel.step(edit self) {
  at = @rng.below(@threads.size)
  if @threads[at].is_exiting {
    if at > 0 { _ = @threads.remove(at) }
  } else if @threads.count(thread => not thread.is_exiting) > 1 {
    @threads[at].is_exiting = true
  } else if at > 0 and @threads.size == 2 and not @has_execed and @rng.below(2) == 0 {
    // An exec takes so much longer than a read that a second one isn't tried.
    @threads = [Thread { ..@threads[at], id: pid }]
    @has_execed = true
  } else {
    @start_thread()
  }
}

// The kernel finds the thread, and reads its state, the count and its flags, each at its own
// moment.
fn Kernel.stat(edit self, id: Int) -> Process? {
  @let_time_pass()
  found = copy try @threads.first_where(thread => thread.id == id)
  @let_time_pass()
  threads = if @threads.any(thread => thread.serial == found.serial) { @threads.size } else { 0 }
  @let_time_pass()
  Process {
    ..running(id, if threads == 0 { 0 } else { 1 }),
    state: if found.is_exiting and id == pid { 'Z' } else { 'R' },
    threads,
    is_exiting: not @threads.any(thread => thread.serial == found.serial and not thread.is_exiting),
  }
}

// It walks from each thread to the next, and loses its place if that thread goes.
fn Kernel.walk(edit self) -> List<Text> {
  @let_time_pass()
  var names = List<Text>(), at = 0
  while at < @threads.size {
    reached = copy @threads[at]
    names.push("{reached.id}")
    @let_time_pass()
    at = (@threads.find_where(thread => thread.serial == reached.serial) else break) + 1
  }

  names.sorted()
}

pub Kernel is Fs {
  forward begin, write, list_with_stat, stat_path, prefetch, mkdir, mkdir_above, rename, remove

  fn read(edit self, at: At, _max_bytes: Int) -> Fs.read {
    :path(path) = at else panic("the program names its files by path")
    id = "{path}".split('/').filter_map(name => name.to_int()).last() else panic("it names an ID")
    found = @stat(id) else return :failed(:missing)
    :ok(copy stat_line(found).bytes)
  }

  fn list(edit self, _at: At) -> Fs.list { :ok(@walk()) }
}
