# Uncollected Children Report

A zombie is a finished process whose parent hasn't collected its exit status yet. Point `uncollected` at a Linux server while it does its normal work, and it tells you whether each parent collects its children late, in batches, one behind or never, and how quickly the pile is growing. It also finds the children that have leaked, and names their commands. It only reads /proc, and doesn't need root.

## Running it
Build it with `stet release -o out/uncollected`. Then try it on the sample server, which runs for 11 seconds:

    python3 test/server.py forgets &
    out/uncollected $! --for 10s

```text
Watched for 10.00s, in 99 looks.
Leaks: 3 children, by 1 parent.

python3 (pid 14194)
  Zombies:  0 at the start + 12 arrived - 9 departed = 3 at the end
  Pile:     up by 18.0 a minute overall, but no higher than in the first half of the watch
  Verdict:  one explanation fits best, accounting for 8 of the 11 children that lingered
            * collects late: about 0.20s after each child finishes
  Weaker:   never collects (3), collects one behind (2)
  Leaked:   3 children, each left for more than 5.00s
  Commands: false: 0 at the start + 3 arrived - 0 departed = 3 at the end
              3 leaked; up by 18.0 a minute overall, but no higher than in the first half of the watch
              fits best: never collects (3 of 3)
            true: 0 at the start + 9 arrived - 9 departed = 0 at the end
              0 leaked; not growing
              fits best: collects late (8 of 8)
```

The sample's other modes are `late`, `batches`, `one-behind`, `never` and `prompt`.

    uncollected [PID...] [--for DURATION] [--every DURATION] [--brief | --history]
                [--leak-after DURATION] [--fail-on-leak]

| | |
|-|-|
| `PID...` | Watch these processes and their descendants. With none, watch the whole machine. |
| `--for 30s` | Stop with the first look that begins at or after this time. It stops sooner at Ctrl-C or SIGTERM, or when every PID has exited. |
| `--every 20ms` | The time from the end of one look to the start of the next, which is 100ms by default. |
| `--brief` | Give each parent just one line. It can't be used with `--history`. |
| `--history` | List when each child was first seen dead, and when it went. |
| `--leak-after 2s` | Use this limit for leaks, for every parent. It must be more than 0s. |
| `--fail-on-leak` | Print the same report, and exit with 1 if anything leaked. |

It exits with 0 after a report, or with 1 if anything leaked and `--fail-on-leak` was given. Leak or no leak, it exits with 2 for a wrong option, a PID that isn't running or an unreadable /proc, and with 3 if the report couldn't be written. A long report can meet that where a brief one wouldn't, as when `| head` closes the pipe early.

## A brief report
`--brief` gives a report that you can skim, search or keep in a build log. It has the same opening lines and exit status, and then one line for each parent, in the same order:

```text
Watched for 10.00s, in 101 looks.
Leaks: 3 children, by 1 parent.

server (pid 410): 3 at the end, 3 leaked (worst: false); up by 18.0 a minute; collects late
worker (pid 415), which exited at 8.00s: 0 at the end, 0 leaked; not growing; no mistake seen
```

- "Worst" is the command with the most leaks, which the full report lists first.
- "Up by" means that the pile ended above where it began, but no higher than in the first half of the watch. "Growth unknown" means that the parent wasn't watched for long enough. That includes a pile that ended above where it began, if no child lingered.
- The line ends with the best explanation, or with "no mistake seen" if no child lingered. If several tie, they're all named, as in "never collects, collects one behind".

## Leaks
A child's wait runs from the look that first saw it in a parent's pile to the look that found it collected, or else to the last that saw it there. It has *leaked* if that parent never collected it, even if the parent has since exited, and its wait is more than the parent's limit. The limit is 5s, or twice the longest wait of any child that the parent collected, whichever is longer. A zombie that two parents leak in turn counts for each, but as one child in the report's second line.

Before you rely on `--fail-on-leak`:
- A cleanup that's slower than the watch looks like a leak. So can the last child of an idle parent that's one behind.
- A parent that keeps collecting but falls ever further behind raises its own limit, and may need `--leak-after` to be caught.
- A forgotten child isn't counted if the watch ends, or its parent exits, before it has waited past the limit. So watch for well over the limit.
- A parent that collects its last children and then exits, all between two looks, can't be told from one that left them. They count as uncollected, and can fail the check. A short pause before the exit, of a few times `--every`, settles it. Whenever a parent exits with a child that had been a zombie for two looks or more, the report has this directly below the line about leaks: "A parent that exited may have collected its last children unseen. They count as uncollected."

## Reading a verdict
A child *lingered* if it was a zombie at two looks in a row. Each explanation is scored by how many of those it accounts for, and all that share the top score are shown.

| Explanation | What was seen | A usual cause |
|-|-|-|
| never collects | Children stay. | No `wait`, perhaps only on an error path |
| collects late | Each goes some time after it dies. | Slow work comes before the `wait` |
| collects in batches | Several go together. | A timer or a threshold runs the cleanup |
| collects one behind | One goes when another starts or finishes, or all that have finished go at a start. | It waits for the previous child, collects only as it starts a job, or calls `wait` just once for each SIGCHLD |

A child that stays while others that were born after its death come and go never counts for "one behind".

A tie means that they account for the same number of children, though perhaps not the same ones. The weaker scores are printed too, so a near tie is visible. For example, with a job every second, "one behind" looks just like "a second late". Uneven traffic, a longer watch or a shorter `--every` usually settles it. A zombie that comes and goes between two looks isn't counted.

A batch's size, as in "about 20 at a time", counts every child that was seen dead and went in it, whether or not it lingered. A real batch can be larger, since looks miss some children.

Under "Commands", a parent's zombies are divided by their names once dead, as `--history` prints them. They're listed by most leaks, then largest final pile, then name, and any after the tenth share one entry. "Fits best" scores the parent's explanations, best or weaker, on just that command's lingering children, and shows all that share the top score. Delays, batches, starts and finishes are still the whole parent's.

A look takes about 15 µs for each process on the machine. The history stays in memory, and 160,000 zombies took 120 to 135 MB, and 0.7s to report on.

## What's proved
A *look* is one reading of /proc. The proofs begin with what the looks have read, and end with each parent's counts, verdict, leaks and commands. One more covers the length of the watch. Reading /proc, the pause between looks, the rate of growth, printing the report and choosing the exit status are only tested.

In these rules, a child is *collected* only if a look finds it gone while its parent is still running. So a parent that collects its children and exits before the next look is treated as if it had left them. It can then be called "never collects", and fail `--fail-on-leak`. The report's caution about that is only tested.

- **Whose zombies.** After a look, each watched parent that's still running has exactly its own finished children in its pile. A child that was read as having another thread is never among them.
- **Who is watched.** With no PID, it's every process. Otherwise it's the named processes and every child that a look finds under a watched one, and no others. Each stays watched for as long as it lasts. A descendant that's orphaned before any look sees it, such as a daemon that forks twice, is missed.
- **The counts.** A child that joins a pile is counted once, as "at the start" at the first look and as "arrived" after that. The departed are exactly those that were in the pile at one look and not at the next. Start plus arrived minus departed equals the final count.
- **Reused IDs.** A process that has an old one's ID, but a different start time, is treated as new. It doesn't take over the old one's pile, its time as a zombie or its place in the watch. No process is given a child that's older than itself.
- **Exits.** Once a look shows that a parent has exited or is exiting, none of the children still in its pile count as collected. Noticing an exit that happens in the middle of a look is only tested.
- **The verdict.** Of the explanations in a verdict, the best are exactly those with the top score, so every tie is kept. "Never collects" is in the verdict whenever a child lingered and wasn't collected, and its score is the number of those children. A parent that collected none of its lingering children isn't called late or in batches. Beyond that and the next rule, when the other three explanations appear, and what they score, are only tested.
- **One behind.** A zombie is marked as overtaken exactly when it's still there at a look that finds another child gone, and that child was first seen after the zombie's death. "One behind" never scores more than the number of lingering children that aren't marked, for a parent or for a command. Which of those it accounts for, when each child was first seen, and carrying the marks from look to look are only tested.
- **Growth.** A parent's pile, or a command's, is never growing or up unless one of its own children lingered. That a child that's collected within the interval doesn't linger is only tested.
- **The length of a watch.** The last look begins at or after `--for`, unless a signal arrived or every named process had exited. That it's the first such look is only tested.
- **Leaks.** A parent's limit is `--leak-after`, or else the one described under "Leaks" above. Its leaks are exactly the children that waited past that limit and weren't collected. The total over all parents is only tested.
- **The commands' counts.** The commands' starting zombies, arrivals, departures, final counts and leaks add up to the parent's own, counting the "other commands" entry. Each entry's sum balances. A command that leaks goes under "other commands" only if all ten that are named leak too. Which command a child belongs to, and the exact order of the commands, are only tested.
- **A command's best fit.** Of the parent's explanations, the best for a command are exactly those with the top score for its children, unless that score is 0. The scores themselves are only tested.
- **The brief report.** Sorting the parents drops and repeats none. The "worst" command has a leak, and no command that the full report names has more. Once a report is written, the exit status is the same with or without `--brief`.

The compiler checks that the program writes no file, and starts or signals no process. That it reads nothing outside /proc is checked at run time.

## What's only tested
- Every score and measurement in a verdict is compared with a plain model's (src/model.tests) on over 10,000 histories, nearly all drawn, which include a tie between each pair of explanations. So are the printed counts, best explanations and weaker ones. The model follows NOTES.md, so it can't show that those rules are good ones. For that, they're tried on simulated parents with known mistakes and random traffic. For a steady delay and for being behind, that includes watches that begin at any moment and are cut short. There are also busy parents that are late and forget some jobs, parents that collect all they can at each start, and timers and thresholds whose batches all go at a start.
- The printed leaks, and every line under "Commands", are compared with the same model's. That includes 2,000 drawn histories with up to twelve commands.
- The whole brief report is compared with one that's worked out from the full report's text, on 500 drawn watches of up to five parents. On as many, the caution about a parent that exited is compared with what really happened.
- The rate of growth is compared with the pile's size at each look, with looks that are evenly and unevenly spaced.
- The size of a batch is compared with the threshold of a simulated parent.
- The whole command runs on a simulated /proc. There a look is held after each of several files in turn, while a parent exits, collects or has its ID reused, or for longer than the interval.
- Whether a process is still running is tried on a simulated one whose threads start, exit and exec in the middle of every read.
- The scripts in test/ use real processes: a server for each mistake, one that forgets its failed jobs, `--fail-on-leak` before and after a fix, each exit status with and without `--brief`, a child that outlives its main thread, 2,000 zombies, a parent that's killed during a look, and one whose threads are slow to exit.

## What it can't see
- Explanations are compared only by how many children they account for, so it can't choose between those that tie.
- No watch can tell "never" from "later than the watch lasted". "Late" and "in batches" are offered only once the parent has been seen to collect, and "never" says how long the oldest child has waited. A late parent can still be called "never" if the only children that it was seen to collect went early in the watch.
- A timer that usually finds one child is called "late" and not "in batches", since nothing goes together.
- A parent that waits for a whole group of jobs, and then starts the next at once, can tie between "in batches" and "one behind".
- Looks don't show the order of a birth and a death that come between the same two, so such a child isn't taken to have been born after the other died. And a parent that's one behind with some jobs, but promptly collects others that it starts in between, isn't called one behind for those that were overtaken.
- Waits are timed from when each look began. If the watcher is held up during a look, a wait can be out by that long, which can make or hide a leak.
- Linux gives a start time in ticks of 10 ms, so two processes that get one ID within a tick look the same.
- If a watched process's ID and another are both reused during one look, a running child of the newcomer can be taken for a descendant, and be watched too. Both cases need the IDs to wrap around that quickly, or a privileged program that picks its own.
- A process that can no longer be read looks as if it has gone: a parent as if it exited, and a zombie as if it was collected. The only warning is the count of processes left out. That takes a /proc that's mounted with `hidepid`, or a security policy.
- A zombie that a debugger or a tracer is holding looks like one that its parent hasn't collected. It counts against the parent, even as a leak, though the parent can't collect it until the debugger has.
