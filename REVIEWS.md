# Reviews

## 2027-01-07, of 18d48f0
Two bugs were found. Everything below was seen with the built program and real processes.

### Bugs

**1. A parent that collects all its children and then exits is said to have leaked them.** Save this as join.py:

```python
import subprocess
jobs = [subprocess.Popen(["sleep", s]) for s in ("8", "1", "1")]
print([job.wait() for job in jobs])
```

    python3 join.py & uncollected $! --brief --fail-on-leak

- *Right:* no leak, and status 0. The script waits for every job, and prints `[0, 0, 0]`. README.md says that a child has leaked only "if that parent never collected it", and it listed no limit that covers this.
- *Got,* in 8 runs of 8: "Leaks: 2 children, by 1 parent.", status 1, and "0 at the end, 2 leaked (worst: sleep); up by 14.9 a minute; never collects". The full report adds "2 of those departed only when the parent exited". So a correct program fails the build, with no hint of doubt. A parent that sleeps for 0.3s before it exits gets "No leaks seen." and status 0.
- *For the owner:* `sh -c 'sleep 1 & sleep 1 & exec sleep 8'` really does leak two, and gets the same verdict, which has to stand (NOTES.md, rule 4). If the two can't be told apart, should the report say that it doesn't know?

**2. Whether a pile is growing comes out wrong, in both directions, when looks are unevenly spaced.** NOTES.md says that a pile is growing only if it ends above its peak in the first half of the *time* watched. A large pile anywhere on the machine is enough to space the looks unevenly. The first two cases use `--for 30s`, and all use the default interval.

| Input | Right | Got |
|-|-|-|
| The parent's first zombies are five at 17s and five at 18s, and they stay. An unrelated process has 20,000 zombies until 9s. | "growing by 20.0 a minute", since the pile was empty for the whole first half. That's what it prints without the other process. | "up by 20.0 a minute overall, but no higher than in the first half of the watch", though `--history` has the first child at 17.02s |
| The parent gets 20,000 zombies from 10s to 11s, and nothing changes after that. | "up by … but no higher than in the first half of the watch" | "growing by 39661.3 a minute" |
| With `--for 20s`, the parent gets three zombies at 6s, and no more. The watcher is suspended, as by Ctrl-Z, from 9s to 18s. | "up by 9.0 a minute overall, but no higher…" | "growing by 9.0 a minute" |

The commands' lines and `--brief` are wrong in the same way.

### For the owner to decide
These follow the rules as written, or look deliberate, but could hurt a user.

`--fail-on-leak` exits with 0, and says "No leaks seen.", when:
- **One collection was slow.** A parent left a child every second for 30s, and collected just one other, after 16s. Its verdict was "collects late", for 31 of 31, with 30 zombies at the end.
- **The parent falls ever further behind.** One that collected a child for every two that finished had 15 zombies after 15s.
- **The watcher was suspended between two looks.** A child that was collected within 0.2s was seen just before an 11s pause. That raised the limit enough to hide a child that was left for all 20s of the watch. README.md warns only of a hold-up during a look.
- **The leaking process is a daemon that forked twice.** The watched server started it during the watch, and it left three zombies for 7s. The report was "No uncollected children were seen." They're found if the process in between lives for 0.5s.
- **`--every` is long, and the watch ends early.** With a zombie there throughout, `--for 6s --every 4s` stopped at 4s, and `--for 10s --every 20s` stopped at once. Neither README.md nor NOTES.md says that a watch can be shorter than `--for`.

It exits with 1, as README.md warns, for:
- A zombie that a tracer holds, though its parent is blocked in `waitpid` for it.
- The last child of an idle parent that's one behind.
- A cleanup that comes after the watch has ended.

### Tried, with nothing wrong
- Eighteen servers with random traffic, at 1 to 50 jobs a second: timers, thresholds, steady delays, one to five behind, one `wait` for each SIGCHLD, collecting at each start, never and prompt.
- Parents whose main thread has ended while other threads replace each other, or that exec from another thread without pause. In 27,000 looks at each, none was taken for a zombie or said to have exited.
- 32,000 short-lived parents in a minute, with process IDs wrapping around. It took under 80 MB, and the report with `--history` came within a second.
- Names that are empty, or hold escapes, line breaks, direction marks, parentheses or half a character.
- Stopping it with `timeout` 260 times, suspending it for 130s while it looked without pause, closed and full outputs, and odd PIDs and durations.

Not tried: `hidepid`, and an ID that's reused within a tick or a look. They need a mount, or control of the machine's process IDs.

## 2027-01-07, a second review, of e1d7a19
Three more bugs were found, all seen with the built program and real processes. The code hasn't changed since the review above, and its findings aren't repeated.

### Bugs

**1. A busy server that collects late, and forgets some jobs, is said to collect one behind.** It's the server from the ticket on leaks, with more traffic. Save this as forgets.py:

```python
import os, random, threading, time
for n in range(1200):
    command = "false" if n % 10 == 0 else "true"
    pid = os.posix_spawnp(command, [command], {})
    if command == "true": threading.Timer(0.5, os.waitpid, (pid, 0)).start()
    time.sleep(random.expovariate(50))
```

    python3 forgets.py & uncollected $! --for 20s

- *Right:* "collects late", which is what it prints once the forgotten jobs are mended, or at 5 jobs a second. No collection waits for another child. SPEC.md says to infer from the children's order, and the first `false` stays while some 800 later children come and go.
- *Got,* in 8 runs of 8: "one explanation fits best", "collects one behind: a child waits until another starts or finishes". In one run it accounted for 910 of 922 children, against 835 for "late", though 68 had leaked. Yet neither command had it as a best fit: `false` was "never collects (93 of 93)", and `true` "collects late (829 of 829)". `--brief` says only "collects one behind", so the developer looks for a mistake that she hasn't made. The leaks are counted correctly.
- At 20 jobs a second it happened in 4 runs of 9. Watching for 60s doesn't help, but `--every 10ms` does. NOTES.md's rule for "one behind" seems to allow this answer, so the rule needs a look too.

**2. A parent that collects promptly is said to have a growing pile.** Save this as prompt.py:

```python
import os, subprocess, time
for n in range(300):
    if not os.fork():
        job = subprocess.Popen(["true"]); time.sleep(0.03); job.wait(); os._exit(0)
    os.wait()
```

    python3 prompt.py & uncollected $! --for 5s --brief

- *Right:* no worker is called growing. Each collects its only child within about 30ms, and NOTES.md's rule 7 says that such a parent "is accused of nothing". A worker that's seen at just one look should have "growth unknown", as the parent in TICKET.md's case 6 does.
- *Got:* over 40 lines in each of 3 runs, nearly one for every parent listed, such as "0 at the end, 0 leaked; growing by 563.9 a minute; no mistake seen". That's four times the rate of a server that really leaks two children a second, so searching a brief report for "growing by" finds mostly healthy workers. It's the same if each worker lives on for 20ms after its wait.
- A long-lived parent gets it too, when the last look happens to catch a child. One that collected every child after 10ms was "growing" in 6 of 100 watches of 3s. NOTES.md's rule for growth allows that case, and so is at odds with rule 7.

**3. The size of a batch can be given as half of what it is, or less.** Save this as sweep.py:

```python
import os, time
for _ in range(7):
    jobs = []
    for _ in range(20): jobs.append(os.posix_spawnp("true", ["true"], {})); time.sleep(0.1)
    for job in jobs: os.waitpid(job, 0)
```

    python3 sweep.py & uncollected $! --for 12s --every 1s --history

- *Right:* "about 20 at a time". NOTES.md says that a batch is the children gone at one look, and the same report's history shows 19 or 20 gone at each.
- *Got,* in 4 runs of 5: "collects in batches: about 10 at a time, every 2.01s or so". The fifth said "about 8". At the default interval, 30 every 0.3s was "about 15 at a time", and a threshold of 3 was "about 2". Nothing says that the number leaves children out, and it's the one that a developer would look for in her code.

### For the owner to decide
These follow the rules as written, or look deliberate, but could hurt a user.

`--fail-on-leak` exits with 0, and says "No leaks seen.", when:
- **The named server crashes, or goes into the background.** With `--for 30s`, one that failed after 0.5s passed. One that forked and exited after 1.5s ended a 10s watch there, while its daemon, which was already being watched, went on to leak ten children. Only the time in the first line shows that the watch was cut short.
- **The server's orphans pile up under an ancestor that never collects,** as under a container's first process. A server that ran `sleep 0.6 & sleep 0.3` by `os.system` each second left nine zombies there, and the report was "No uncollected children were seen." They had been watched descendants.

Also:
- **A cleanup that spans three looks is "late", and "in batches" isn't even listed as weaker.** sweep.py with 20ms of work after each wait shows it. With 2ms it's "in batches" at the default interval, but "late" with `--every 10ms`, though README.md recommends a shorter interval to settle a tie.
- **Linux cuts a name to 15 bytes, which README.md doesn't mention.** `export-invoices-pdf` leaked and `export-invoices-csv` didn't, and they were one command, `export-invoices`.
- **"Left out 1 process that couldn't be read…" appears when nothing is hidden.** As root, with short-lived parents about, it was in 52 of 1,500 reports on the whole machine. README.md gives that line as the only warning of `hidepid`.
- **SIGHUP, as from a dropped terminal, loses the whole watch,** even if the report was going to a file or a pipe.

### Tried, with nothing wrong
- Forgotten jobs mixed with prompt, timed and one-behind collection.
- TICKET.md's cases 2 to 4 with real processes, and README.md's release and sample run from a fresh clone.
- 2.2 million zombies in 140s, each with its own name. The counts balanced, the report took 14s, and memory peaked at 1.7 GB, which is in line with README.md.
- A chain of 200 parents, a PID named twice, children of threads that have ended, and a parent that ignores SIGCHLD and then execs.
- A non-blocking output, a reader that stalls for 40s, a file size limit, and a closed or full standard error.
- Ctrl-C twice, during the report, or when it was ignored or blocked at the start. Storms of SIGWINCH, SIGCHLD and SIGCONT don't shorten the pause between looks.
