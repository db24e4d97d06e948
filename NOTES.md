# Notes

## Open questions
- A parent that waits for a whole group of jobs, and starts the next as soon as it has collected them, leaves the same history as one that collects at each start. If no job starts while the group's zombies wait, "in batches" and "one behind" tie, and both are shown. Should one of them win?

## Rules that must always hold
1. A process whose main thread has ended while other threads still run is never counted as an uncollected child.
2. For each parent, the starting zombies plus the arrivals minus the departures equal the final count, and that's the number of zombies that the last look found.
3. Explanations that fit equally well are all shown, and none is called the best while another fits better.
4. A parent gets no credit for collecting the children that it left behind when it exited.
5. A new process that reuses a process ID is never taken for the old one.
6. The watcher only looks. It never signals, collects or changes a process.
7. A parent that collects each child within the `--every` interval is accused of nothing, however slow a look is.
8. For each parent, the commands' starting zombies, arrivals, departures, final counts and leaks add up to the parent's own, and each command's sum balances.
9. A child is counted as leaked exactly when its parent left it uncollected past the limit, whatever the verdict says.
10. Explanations that fit a command equally well are all shown.
11. Every parent in the full report has exactly one line in the brief one, in the same order and with the same numbers.
12. A watch ends with the same exit status whether its report is brief or full.
13. A child that stays while children born after its death are collected never counts for "one behind".
14. A parent that collects each child within the `--every` interval is never said to be growing or up.
15. A watch lasts at least as long as `--for`, unless a signal stops it or its named processes exit.

## Other rules
- Only children that lingered are judged, so a few leaks aren't outvoted by many prompt collections. "Never collects" is about those children, and the parent may collect others promptly.
- "Late" and "in batches" account for a child that's still waiting until it has waited twice as long as any that was collected.
- A steady delay is the median wait of the collected children that died during the watch. A child fits it to within a look at each end, plus a tenth of the delay. "Late" is given as a steady delay if an uneven one would account for no more children.
- "Late" may have an uneven delay only if fewer than three quarters of the collections are in batches, and fewer than three quarters are one behind. One behind doesn't count for this if other children start, or finish, at most looks, since the match could be chance.
- If every collected child was already dead at the start, no delay can be measured or ruled out. "Late" then accounts for all of them, whatever pattern they went in, and gives the range of waits that were seen.
- A batch is two or more lingering children gone at one look, or three or more over two looks, with none at the looks on either side. So a timer that usually finds just one child is reported as late.
- A batch's size counts every child that was seen dead and was collected at its looks, whether or not it lingered. The report gives the median.
- "One behind" includes a parent that's several behind and collects as each new child starts or finishes, and one that collects all that have finished at each start. It's offered only if that was seen to happen to a child that rule 13 allows, or if just one child lingered.
- "One behind" accounts for a child that's still waiting, or that went within a look of as many starts (or finishes) as there were collections at its look. It doesn't if the child sat through one at which nothing was collected within a look. A child that didn't linger counts as such a collection only if it was seen dead no later than this one.
- One start is enough for any number of collections, for each child that went within a look of the first start after it was seen dead. That doesn't hold if children start at most of the looks that the collected ones waited through, since a quick timer would then match by chance. It never holds for a finish, which is when a threshold is reached.
- For rule 13, a child was born after another's death if it was first seen at a later look than the one that first found the other dead in that pile. It needn't have lingered, or even have been seen dead. The other stayed if it was still there at the look that found it gone.
- The rate of growth is the net change over the time that the parent was watched, up to its last look before it exited. A pile is called growing only if it ends above its peak in the first half of that time, which includes a look that's exactly halfway. That goes for commands too.
- If none of a parent's children lingered, a pile that ends above its start is "not watched for long enough", or "growth unknown". The same goes for a command, by its own children.
- A parent has exited as soon as all of its threads have begun to exit, though the kernel may show it for longer while it frees memory.
- A zombie whose parent exits departs from that pile, and arrives in its new parent's if that one is watched. For the new parent, that counts as a child finishing.
- A child that's older than the process with its parent's ID isn't that process's child.
- A descendant of a named process stays watched after it's orphaned.
- Each time in the report is when a look began. If the watcher is held up during a look, the waits that begin or end in it can be out by that long.
- Parents are listed by most leaks, then largest final pile, then process ID. One that was never seen with a zombie isn't listed.
- The report counts the processes that the last look wasn't allowed to read, below the line about leaks and any caution about a parent that exited. For the whole machine, that includes zombies whose parent is out of sight.
- A parent's limit for leaks is 5s, or twice the longest wait of any child that it collected if that's longer, unless `--leak-after` replaces it. That includes a child that didn't linger, whose wait is the time from one look to the next.
- An adopted zombie's wait begins again with its new parent.
- Names that print the same, since they differ only in characters that can't be shown, are one command. Names are ordered by their bytes as printed.
- A command's "one behind" is scored by starts or by finishes, whichever the parent's was. If those tied for the parent, the command gets the better of its two scores.
- Where explanations tie for a command, the parent's best come before its weaker ones.
- "None lingered" and "no explanation fits" are the whole line, with no "fits best:" before them.
- An eleventh command isn't named even if it's the last. It's "1 other command".
- Explanations that tie on a brief line are in the full report's order.
