# Reviews

## 2027-01-07, of 18d48f0
Two bugs were found. Everything below was seen with the built program and real processes.

### Bugs

**1. A parent that collects all its children and then exits is said to have leaked them.** Save this as join.py:

```python
import subprocess
jobs = [subprocess.Popen(["sleep", s]) for s in ("8", "1", "1")]
print([job.wait() for job in jobs])
```

    python3 join.py & uncollected $! --brief --fail-on-leak

- *Right:* no leak, and status 0. The script waits for every job, and prints `[0, 0, 0]`. README.md says that a child has leaked only "if that parent never collected it", and it listed no limit that covers this.
- *Got,* in 8 runs of 8: "Leaks: 2 children, by 1 parent.", status 1, and "0 at the end, 2 leaked (worst: sleep); up by 14.9 a minute; never collects". The full report adds "2 of those departed only when the parent exited". So a correct program fails the build, with no hint of doubt. A parent that sleeps for 0.3s before it exits gets "No leaks seen." and status 0.
- *For the owner:* `sh -c 'sleep 1 & sleep 1 & exec sleep 8'` really does leak two, and gets the same verdict, which has to stand (NOTES.md, rule 4). If the two can't be told apart, should the report say that it doesn't know?

**2. Whether a pile is growing comes out wrong, in both directions, when looks are unevenly spaced.** NOTES.md says that a pile is growing only if it ends above its peak in the first half of the *time* watched. A large pile anywhere on the machine is enough to space the looks unevenly. The first two cases use `--for 30s`, and all use the default interval.

| Input | Right | Got |
|-|-|-|
| The parent's first zombies are five at 17s and five at 18s, and they stay. An unrelated process has 20,000 zombies until 9s. | "growing by 20.0 a minute", since the pile was empty for the whole first half. That's what it prints without the other process. | "up by 20.0 a minute overall, but no higher than in the first half of the watch", though `--history` has the first child at 17.02s |
| The parent gets 20,000 zombies from 10s to 11s, and nothing changes after that. | "up by … but no higher than in the first half of the watch" | "growing by 39661.3 a minute" |
| With `--for 20s`, the parent gets three zombies at 6s, and no more. The watcher is suspended, as by Ctrl-Z, from 9s to 18s. | "up by 9.0 a minute overall, but no higher…" | "growing by 9.0 a minute" |

The commands' lines and `--brief` are wrong in the same way.

### For the owner to decide
These follow the rules as written, or look deliberate, but could hurt a user.

`--fail-on-leak` exits with 0, and says "No leaks seen.", when:
- **One collection was slow.** A parent left a child every second for 30s, and collected just one other, after 16s. Its verdict was "collects late", for 31 of 31, with 30 zombies at the end.
- **The parent falls ever further behind.** One that collected a child for every two that finished had 15 zombies after 15s.
- **The watcher was suspended between two looks.** A child that was collected within 0.2s was seen just before an 11s pause. That raised the limit enough to hide a child that was left for all 20s of the watch. README.md warns only of a hold-up during a look.
- **The leaking process is a daemon that forked twice.** The watched server started it during the watch, and it left three zombies for 7s. The report was "No uncollected children were seen." They're found if the process in between lives for 0.5s.
- **`--every` is long, and the watch ends early.** With a zombie there throughout, `--for 6s --every 4s` stopped at 4s, and `--for 10s --every 20s` stopped at once. Neither README.md nor NOTES.md says that a watch can be shorter than `--for`.

It exits with 1, as README.md warns, for:
- A zombie that a tracer holds, though its parent is blocked in `waitpid` for it.
- The last child of an idle parent that's one behind.
- A cleanup that comes after the watch has ended.

### Tried, with nothing wrong
- Eighteen servers with random traffic, at 1 to 50 jobs a second: timers, thresholds, steady delays, one to five behind, one `wait` for each SIGCHLD, collecting at each start, never and prompt.
- Parents whose main thread has ended while other threads replace each other, or that exec from another thread without pause. In 27,000 looks at each, none was taken for a zombie or said to have exited.
- 32,000 short-lived parents in a minute, with process IDs wrapping around. It took under 80 MB, and the report with `--history` came within a second.
- Names that are empty, or hold escapes, line breaks, direction marks, parentheses or half a character.
- Stopping it with `timeout` 260 times, suspending it for 130s while it looked without pause, closed and full outputs, and odd PIDs and durations.

Not tried: `hidepid`, and an ID that's reused within a tick or a look. They need a mount, or control of the machine's process IDs.
