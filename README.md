# Uncollected Children Report

A zombie is a finished process whose parent hasn't collected its exit status yet, and a growing pile of them usually means a bug. Point `uncollected` at a Linux server while it does its normal work. It tells you whether each parent collects its children late, in batches, one behind or never, how quickly the pile is growing, and which commands have leaked. It only reads /proc, and doesn't need root.

## Running it
These commands build the program, start a sample server that forgets to collect its failed jobs, and watch it for ten seconds. Run them from the top of the project.

    stet release -o out/uncollected
    python3 test/server.py forgets &
    out/uncollected $! --for 10s

The process ID, the times and the scores vary a little from run to run.

```text
Watched for 10.00s, in 99 looks.
Leaks: 3 children, by 1 parent.

python3 (pid 26427)
  Zombies:  0 at the start + 12 arrived - 9 departed = 3 at the end
  Pile:     up by 18.0 a minute overall, but no higher than in the first half of the watch
  Verdict:  one explanation fits best, accounting for 8 of the 11 children that lingered
            * collects late: about 0.20s after each child finishes
  Weaker:   never collects (3), collects one behind (1)
  Leaked:   3 children, each left for more than 5.00s
  Commands: false: 0 at the start + 3 arrived - 0 departed = 3 at the end
              3 leaked; up by 18.0 a minute overall, but no higher than in the first half of the watch
              fits best: never collects (3 of 3)
            true: 0 at the start + 9 arrived - 9 departed = 0 at the end
              0 leaked; not growing
              fits best: collects late (8 of 8)
```

This server collects most jobs 0.2s late, and never collects the three that ran `false`. It exits by itself after 11 seconds. Its other modes are `late`, `batches`, `one-behind`, `never` and `prompt`.

    uncollected [PID...] [--for DURATION] [--every DURATION] [--brief | --history]
                [--leak-after DURATION] [--fail-on-leak]

| Option | What it does |
|-|-|
| `PID...` | Watch these processes and their descendants. With none, watch the whole machine. |
| `--for 30s` | Stop with the first look that begins at or after this time. A watch also stops at Ctrl-C or SIGTERM, or when every PID has exited. |
| `--every 20ms` | Pause for this long between one look and the next. The default is 100ms. |
| `--brief` | Give each parent just one line. It can't be used with `--history`. |
| `--history` | List when each child was first seen dead, and when it went. |
| `--leak-after 2s` | Use this limit for leaks, for every parent. It must be more than 0s. |
| `--fail-on-leak` | Print the same report, and exit with 1 if anything leaked. Read [Limits](#limits) before you rely on it. |

| Exit status | What it means |
|-|-|
| 0 | The report was written. |
| 1 | The report was written, something leaked, and `--fail-on-leak` was given. |
| 2 | An option was wrong, a PID wasn't running, or /proc couldn't be read. |
| 3 | The report couldn't be written, as when `head` closes the pipe before a long one ends. |

## Reading the report
A *look* is one reading of /proc, and each time in the report is when a look began. A child *lingered* if it was a zombie at two looks in a row.

### The verdict
Only the children that lingered are judged, so a few forgotten ones aren't outvoted by many that were collected promptly. Each explanation is scored by how many of them it accounts for. All that share the top score are shown, though they may not account for the same children. The weaker scores are printed too, so a near tie is visible.

| Explanation | What was seen | A usual cause |
|-|-|-|
| never collects | Children stay, though the parent may collect others promptly. | There's no `wait`, perhaps only on an error path. |
| collects late | Each goes some time after it dies. | Slow work comes before the `wait`. |
| collects in batches | Several go together. | A timer or a threshold runs the cleanup. |
| collects one behind | One goes when another starts or finishes, or all that have finished go at a start. | The parent waits for the previous child, collects only as it starts a job, or calls `wait` just once for each SIGCHLD. |

A batch's size, as in "about 20 at a time", counts every child that was seen dead and went in it, whether or not it lingered.

### The pile
A pile that ends above where it began is "growing" if it has passed its peak from the first half of the watch, and otherwise just "up". If none of its children lingered, the report says instead that it wasn't watched for long enough to tell.

### Leaks
A child has *leaked* if its parent never collected it, even if the parent has since exited, and it waited for more than the parent's limit. The limit is 5s, or twice the longest wait of any child that the parent collected, whichever is longer. That includes children that didn't linger.

A child's wait runs from the look that first saw it in a parent's pile to the look that found it collected, or else to the last that saw it there. A zombie that two parents leak in turn counts for each, but as one child in the report's second line.

### Commands
A parent's zombies are divided by their names once dead, as `--history` prints them. The commands are listed by most leaks, then largest final pile, then name, and any after the tenth share one entry.

Each command's growth goes by its own children. "Fits best" scores the parent's explanations, best or weaker, on just that command's lingering children, and shows all that share the top score. Delays, batches, starts and finishes are still the whole parent's.

### A brief report
`--brief` gives a report that you can skim, search or keep in a build log. It has the same opening lines, and then one line for each parent, in the same order.

```text
Watched for 10.00s, in 99 looks.
Leaks: 3 children, by 1 parent.

python3 (pid 26427): 3 at the end, 3 leaked (worst: false); up by 18.0 a minute; collects late
```

"Worst" is the command with the most leaks, and "growth unknown" means that the pile wasn't watched for long enough. The line ends with every explanation that fits best, or with "no mistake seen" if no child lingered.

## Limits

### A leak can be missed
- A forgotten child isn't counted if the watch ends, or its parent exits, before it has waited past the limit. So watch for well over the limit.
- One slow collection raises the limit, and can hide a leak. So can a parent that falls ever further behind, or suspending the watcher between looks. `--leak-after` keeps the limit fixed.
- A named server that crashes, or goes into the background, ends the watch, and can pass `--fail-on-leak`. The report's first line shows how long the watch really lasted.
- Orphans that pile up under an ancestor that isn't watched, such as a container's first process, aren't seen. Nor is a descendant that's orphaned before any look finds it, such as a daemon that forks twice. Watching the whole machine shows both.

### A parent can be blamed wrongly
- No watch can tell "never" from "later than the watch lasted", which is why "never" says how long the oldest child has waited. A slower cleanup looks like a leak, and so can the last child of an idle parent that's one behind. "Late" and "in batches" are offered only once the parent has been seen to collect, and a late parent can still be called "never" if it was only seen to collect early in the watch.
- A parent that collects its last children and then exits, all between two looks, can't be told from one that left them. It can be called "never collects", and fail `--fail-on-leak`. A pause of a few times `--every` before the exit settles it. Whenever a parent exits with a child that had lingered, the report says, directly below the line about leaks: "A parent that exited may have collected its last children unseen. They count as uncollected."
- A zombie that a debugger or a tracer is holding counts against its parent, even as a leak, though the parent can't collect it until the debugger has.

### One mistake can look like another
- Explanations are compared only by how many children they account for, so the program can't choose between those that tie. With a job every second, "one behind" looks just like "a second late". Uneven traffic, a longer watch or a shorter `--every` usually settles it.
- A parent that waits for a whole group of jobs, and then starts the next at once, can tie between "in batches" and "one behind". Both are shown.
- A cleanup that spans three looks is called "late" and not "in batches". So is a timer that usually finds just one child.
- A quiet timer's period can be given as a multiple of the real one, since it can't be seen when it finds nothing.
- A child that stays while others that were born after its death come and go has been *overtaken*, and never counts for "one behind". That holds even if the parent is one behind with some jobs, and prompt with the others. Looks don't show the order of a birth and a death that come between the same two, so that birth isn't taken to be the later.

### What a look can't show
- A zombie that comes and goes between two looks isn't counted, so a real batch can be larger than the report says.
- If the watcher is held up during a look, a wait can be out by that long, which can make or hide a leak.
- Linux cuts a name to 15 bytes, so two commands can be counted as one. `export-invoices-pdf` and `export-invoices-csv` are both `export-invoices`.
- A process that can no longer be read, because of `hidepid` or a security policy, looks as if it has gone: a parent as if it exited, and a zombie as if it was collected. The only warning is the line "Left out 1 process…". That line can also appear when nothing is hidden, if short-lived parents are about.
- Two processes that get the same ID within 10 ms look the same. And if a watched process's ID and another are both reused during one look, a running child of the newcomer can be watched as a descendant. Both need the IDs to wrap around that quickly, or a privileged program that picks its own.

### The watcher itself
- SIGHUP, as from a dropped terminal, loses the report.
- A look takes about 15 µs for each process on the machine. The history stays in memory: 160,000 zombies took about 145 MB, and under a second to report on.

## What's proved
The proofs begin with what the looks have read. In them, a child is *collected* only if a look finds it gone while its parent is still running.

**What's watched**
- With no PID, every process is watched. Otherwise it's the named processes and every child that a look finds under a watched one, and no others. Each stays watched for as long as it lasts, even if it's orphaned.
- The last look begins at or after `--for`, unless a signal arrived or every named process had exited.
- The program writes no file, and starts or signals no process. That it reads nothing outside /proc is checked as it runs.

**The counts**
- After a look, each watched parent that's still running has exactly its own finished children in its pile. A child that was read as having another thread is never among them.
- A child that joins a pile is counted once, as "at the start" at the first look and as "arrived" after that. It departs exactly when a look no longer finds it there. The starting zombies plus the arrivals minus the departures equal the final count.
- Once a look shows that a parent has exited or is exiting, none of the children still in its pile count as collected.
- A process that has an old one's ID, but a different start time, is treated as new. No process is given a child that's older than itself.
- A parent's pile, or a command's, is never growing or up unless one of its own children lingered.

**The verdict**
- The best explanations are exactly those in the verdict with the top score, so every tie is kept. The same holds for a command, unless its top score is 0.
- "Never collects" is in the verdict whenever a child lingered and wasn't collected, and its score is the number of those children.
- A parent that collected none of its lingering children isn't called late or in batches.
- A zombie is marked as overtaken exactly when it's still there at a look that finds another child gone, and that child was first seen after the zombie's death. "One behind" never scores more than the number of lingering children that aren't marked, for a parent or for a command.

**Leaks and commands**
- A parent's limit is `--leak-after`, or else the one given under [Leaks](#leaks). Its leaks are exactly the children that waited past that limit and weren't collected.
- The commands' counts and leaks, with the "other commands" entry, add up to the parent's own, and each entry's sum balances.
- The first command has a leak if any does, and no named command has more. A command that leaks goes unnamed only if all ten that are named leak too.
- Sorting the parents drops and repeats none. Once a report is written, the exit status is the same with or without `--brief`.

## What's only tested
The jobs in this table aren't proved, beyond what's said above. The *model* is a slow, plain version of the rules in NOTES.md, so it shows that the program follows them, and not that they're good ones.

| Job | How it's tested |
|-|-|
| Reading /proc, and noticing an exit in the middle of a look | The whole command runs on a simulated /proc, where a look is held while a parent exits, collects or has its ID reused. A simulated process's threads start, exit and exec in the middle of every read. |
| Pausing between looks, so that a prompt parent's children never linger, and stopping at the first look that `--for` allows | The whole command runs with many lengths and intervals, and with looks that are held for longer than the interval. |
| Offering, scoring and measuring the explanations, including when each child was first seen, and keeping the marks of overtaken ones from look to look | They're compared with the model's on over 10,000 histories, which include a tie between each pair of explanations. |
| Naming the parent's real mistake, and the size of its batches | The program watches simulated parents with known mistakes and random traffic. Some watches begin at any moment, and are cut short. |
| Measuring the rate of growth | It's compared with the pile's size at each look, with looks that are evenly and unevenly spaced. |
| Dividing children among commands, scoring and ordering those, totaling the leaks, and printing it all | The printed report is compared with the model's, including 2,000 histories with up to twelve commands. Examples cover a leak by two parents. |
| Printing the brief report, and the caution about a parent that exited | On 500 watches of up to five parents, the brief report is compared with one that's worked out from the full report's text. On as many, the caution is compared with what really happened. |
| Choosing the exit status, and working on a real kernel | The scripts in test/ use real processes. They try each mistake, each exit status, a child that outlives its main thread, 2,000 zombies, and parents that are killed during a look or are slow to exit. |

## Changing it
`stet prove` checks the proofs, and `stet test --scripts` runs the tests. NOTES.md has the rules that must always hold, and the finer points of the others.

In src/, procfs.stet takes a look, and watch.stet turns the looks into a history for each parent. findings.stet draws on explain.stet, growth.stet, leaks.stet and commands.stet to work out what that shows, and report.stet puts it into words. Each explanation has a file of its own, such as one_behind.stet. A rule's tests are beside its code, except for those that span several modules, which are in brief.tests, exits.tests and prompt.tests.
