# Uncollected Children Report

A zombie is a finished process whose parent hasn't collected its exit status yet. Point `uncollected` at a Linux server while it does its normal work, and it tells you whether each parent collects its children late, in batches, one behind or never, and how quickly the pile is growing. It only reads /proc, and doesn't need root.

## Running it
Build it with `stet release -o out/uncollected`. Then try it on the sample server, which runs for 11 seconds:

    python3 test/server.py batches &
    out/uncollected $!

```text
Watched for 11.28s, in 114 looks.

python3 (pid 8009), which exited at 11.28s
  Zombies:  0 at the start + 12 arrived - 12 departed = 0 at the end
  Pile:     not growing
  Verdict:  one explanation fits best, accounting for 12 of the 12 children that lingered
            * collects in batches: about 4 at a time, every 3.09s or so
  Weaker:   collects late (4)
```

The sample's other modes are `late`, `one-behind`, `never` and `prompt`.

    uncollected [PID...] [--for DURATION] [--every DURATION] [--history]

| | |
|-|-|
| `PID...` | Watch these processes and their descendants. With none, watch the whole machine. |
| `--for 30s` | Stop after this long. It also stops at Ctrl-C or SIGTERM, or when every PID has exited. |
| `--every 20ms` | The time between looks, which is 100ms by default. |
| `--history` | List when each child was first seen dead, and when it went. |

It exits with 0 after a report, whatever that says, with 2 for a wrong option, a PID that isn't running or an unreadable /proc, and with 3 if the report couldn't be written.

## Reading a verdict
A child *lingered* if it was a zombie at two looks in a row. Each explanation is scored by how many of those it accounts for, and all that share the top score are shown.

| Explanation | What was seen | A usual cause |
|-|-|-|
| never collects | Children stay. | No `wait`, perhaps only on an error path |
| collects late | Each goes some time after it dies. | Slow work comes before the `wait` |
| collects in batches | Several go together. | A timer or a threshold runs the cleanup |
| collects one behind | One goes when another starts or finishes. | It waits for the previous child, or calls `wait` just once for each SIGCHLD |

A tie means that the history can't tell them apart. For example, with a job every second, "one behind" looks just like "a second late". Uneven traffic, a longer watch or a shorter `--every` usually settles it. A zombie that comes and goes between two looks isn't counted.

A look takes about 15 µs for each process on the machine. The history stays in memory, and 160,000 zombies took 100 MB.

## What's proved
- A process is recorded as a zombie only if it was read as having no thread besides its finished main one. Reading that from /proc is only tested.
- For each parent, the starting zombies plus the arrivals minus the departures equal the final count, and after a look its pile holds exactly the zombies that it was given. Sorting zombies to their parents is only tested.
- Once a parent is found to have exited, none of the children that it left count as collected. Noticing the exit is only tested.
- The best explanations are exactly those that no other outscores, so no tie is dropped. Scoring and printing them is only tested.

Everything else is only tested. The explanations are tried on simulated parents with known mistakes and random traffic, and the whole command on a simulated /proc. The scripts in test/ use real processes: a server for each mistake, a child that outlives its main thread, 2,000 zombies, and a parent that's killed during a look. That it reads nothing outside /proc is checked at run time.
