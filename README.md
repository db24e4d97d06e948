# Uncollected Children Report

A zombie is a finished process whose parent hasn't collected its exit status yet. Point `uncollected` at a Linux server while it does its normal work, and it tells you whether each parent collects its children late, in batches, one behind or never, and how quickly the pile is growing. It only reads /proc, and doesn't need root.

## Running it
Build it with `stet release -o out/uncollected`. Then try it on the sample server, which runs for 11 seconds:

    python3 test/server.py batches &
    out/uncollected $!

```text
Watched for 11.26s, in 111 looks.

python3 (pid 8009), which exited at 11.26s
  Zombies:  0 at the start + 12 arrived - 12 departed = 0 at the end
  Pile:     not growing
  Verdict:  one explanation fits best, accounting for 12 of the 12 children that lingered
            * collects in batches: about 4 at a time, every 3.18s or so
  Weaker:   collects late (4)
```

The sample's other modes are `late`, `one-behind`, `never` and `prompt`.

    uncollected [PID...] [--for DURATION] [--every DURATION] [--history]

| | |
|-|-|
| `PID...` | Watch these processes and their descendants. With none, watch the whole machine. |
| `--for 30s` | Stop after this long. It also stops at Ctrl-C or SIGTERM, or when every PID has exited. |
| `--every 20ms` | The time from the end of one look to the start of the next, which is 100ms by default. |
| `--history` | List when each child was first seen dead, and when it went. |

It exits with 0 after a report, whatever that says, with 2 for a wrong option, a PID that isn't running or an unreadable /proc, and with 3 if the report couldn't be written.

## Reading a verdict
A child *lingered* if it was a zombie at two looks in a row. Each explanation is scored by how many of those it accounts for, and all that share the top score are shown.

| Explanation | What was seen | A usual cause |
|-|-|-|
| never collects | Children stay. | No `wait`, perhaps only on an error path |
| collects late | Each goes some time after it dies. | Slow work comes before the `wait` |
| collects in batches | Several go together. | A timer or a threshold runs the cleanup |
| collects one behind | One goes when another starts or finishes. | It waits for the previous child, or calls `wait` just once for each SIGCHLD |

A tie means that they account for the same number of children, though perhaps not the same ones. The weaker scores are printed too, so a near tie is visible. For example, with a job every second, "one behind" looks just like "a second late". Uneven traffic, a longer watch or a shorter `--every` usually settles it. A zombie that comes and goes between two looks isn't counted.

A look takes about 15 µs for each process on the machine. The history stays in memory, and 160,000 zombies took 100 MB.

## What's proved
The proofs begin with what a look has read, and end with each parent's counts and verdict. Reading /proc, deciding when to look and printing the report are only tested.

- **Whose zombies.** After a look, each watched parent that's still running has exactly its own finished children in its pile. None of them was read as having another thread.
- **Who is watched.** That's every process, or else the named ones, those watched before and the children of any of these. No process joins unless it's named or its parent is watched.
- **The counts.** A child that joins a pile is counted once, as "at the start" at the first look and as "arrived" after that. The departed are exactly those that were in the pile at one look and not at the next. Start plus arrived minus departed equals the final count.
- **Reused IDs.** A process with an old ID and another start time inherits no pile, no time as a zombie and no place in the watch. Nor is it given a child that's older than itself.
- **Exits.** When a look shows that a parent is gone, replaced, finished, exiting or handing its zombies on, none of the children that it left count as collected. That a look does show this when the parent exits in the middle of it is only tested.
- **The verdict.** Of the explanations that are offered, the best are exactly those that no other outscores, so no tie between them is dropped. "Never collects" is offered whenever a child lingered and wasn't collected, and scores exactly those children. A parent that collected none of its lingering children isn't called late or in batches. The other three scores are proved only to be from 1 to the number that lingered. Their values, and when they're offered, are only tested.

The compiler checks that the program writes no file, and starts or signals no process. That it reads nothing outside /proc is checked at run time.

## What's only tested
- Every score and measurement in a verdict is compared with a plain model's (src/model.tests) on over 10,000 histories, nearly all drawn, which include a tie between each pair of explanations. So are the printed counts, best explanations and weaker ones. The model follows NOTES.md, so it can't show that those rules are good ones. For that, they're tried on simulated parents with known mistakes and random traffic. For a steady delay and for being behind, that includes watches that begin at any moment and are cut short.
- The rate of growth is compared with the pile's size at each look.
- The whole command runs on a simulated /proc. There a look is held after each of several files in turn, while a parent exits, collects or has its ID reused, or for longer than the interval.
- Whether a process is still running is tried on a simulated one whose threads start, exit and exec in the middle of every read.
- The scripts in test/ use real processes: a server for each mistake, a child that outlives its main thread, 2,000 zombies, a parent that's killed during a look, and one whose threads are slow to exit.

## What it can't see
- Explanations are compared only by how many children they account for, so it can't choose between those that tie.
- No watch can tell "never" from "later than the watch lasted". "Late" and "in batches" are offered only once the parent has been seen to collect, and "never" says how long the oldest child has waited. A late parent can still be called "never" if the only children that it was seen to collect went early in the watch.
- A timer that usually finds one child is called "late" and not "in batches", since nothing goes together.
- Linux gives a start time in ticks of 10 ms, so two processes that get one ID within a tick look the same.
- If a watched process's ID and another are both reused during one look, a running child of the newcomer can be taken for a descendant, and be watched too. Both cases need the IDs to wrap around that quickly, or a privileged program that picks its own.
- A process that can no longer be read looks as if it has gone: a parent as if it exited, and a zombie as if it was collected. The only warning is the count of processes left out. That takes a /proc that's mounted with `hidepid`, or a security policy.
- A zombie that a debugger or a tracer is holding looks like one that its parent hasn't collected. It counts against the parent, which can't collect it until the debugger has.
