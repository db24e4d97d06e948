# Notes

## Rules that must always hold
1. A process whose main thread has ended while other threads still run is never counted as an uncollected child.
2. For each parent and each of its commands, the starting zombies plus the arrivals minus the departures equal the final count. A parent's final count is the number of its zombies that the last look found, and its commands' counts and leaks add up to its own.
3. Explanations that fit a parent or a command equally well are all shown, and none is called the best while another fits better.
4. A parent gets no credit for collecting the children that it left behind when it exited.
5. A new process that reuses a process ID is never taken for the old one.
6. The watcher only looks. It never signals, collects or changes a process.
7. A parent that collects each child within the `--every` interval is accused of nothing, and is never said to be growing or up, however slow a look is.
8. A child is counted as leaked exactly when its parent left it uncollected past the limit, whatever the verdict says.
9. A brief report agrees with the full one. Every parent has exactly one line, in the same order and with the same numbers, and the exit status is the same.
10. A child that stays while children born after its death are collected has been *overtaken*, and never counts for "one behind".
11. A watch lasts at least as long as `--for`, unless a signal stops it or its named processes exit.

## Other rules
These are the ones that neither SPEC.md nor README.md gives.

### Late and in batches
- Both account for a child that's still waiting until it has waited twice as long as any lingering child that was collected.
- A steady delay is the median wait of the collected children that died during the watch. A child fits it to within a look at each end, plus a tenth of the delay. "Late" is given as a steady delay if an uneven one would account for no more children.
- "Late" may have an uneven delay only if fewer than three quarters of the collections are in batches, and fewer than three quarters are one behind. One behind doesn't count for this if other children start, or finish, at most looks, since the match could be chance.
- If every collected child was already dead at the start, no delay can be measured or ruled out. "Late" then accounts for all of them, whatever pattern they went in, and gives the range of waits that were seen.
- A batch is two or more lingering children gone at one look, or three or more over two looks, with none at the looks on either side. The report gives the median of the batches' sizes.

### One behind
- It includes a parent that's several behind, and collects as each new child starts or finishes. It's offered only if a child that wasn't overtaken was seen to go at a start or a finish, or if just one child lingered.
- It accounts for a child that's still waiting, or that went within a look of as many starts (or finishes) as there were collections at its look. It doesn't if the child sat through one at which nothing was collected within a look. A child that didn't linger counts as such a collection only if it was seen dead no later than this one.
- One start is enough for any number of collections, for each child that went within a look of the first start after it was seen dead. That doesn't hold if children start at most of the looks that the collected ones waited through, since a quick timer would then match by chance. It never holds for a finish, which is when a threshold is reached.
- The child that overtakes another has to be first seen at a later look than the one that first found the other dead in that pile. It needn't have lingered, or even have been seen dead. The other stayed if it was still there at the look that found it gone.
- A command is scored by starts or by finishes, whichever its parent was. If those tied for the parent, the command gets the better of its two scores.

### Growth
- The rate is the net change over the time that the parent was watched, up to its last look before it exited. A pile, or a command's part of it, is called growing only if it ends above its peak in the first half of that time, which includes a look that's exactly halfway.

### Exits and adoption
- A parent has exited as soon as all of its threads have begun to exit, though the kernel may show it for longer while it frees memory.
- A zombie whose parent exits departs from that pile, and arrives in its new parent's if that one is watched. For the new parent, that counts as a child finishing, and the child's wait begins again.

### The report
- The count of processes that the last look wasn't allowed to read comes below the line about leaks and any caution about a parent that exited. For the whole machine, it includes zombies whose parent is out of sight.
- Parents are listed by most leaks, then largest final pile, then process ID. One that was never seen with a zombie isn't listed.
- Names that print the same, since they differ only in characters that can't be shown, are one command. Names are ordered by their bytes as printed.
- An eleventh command isn't named even if it's the last. It's "1 other command".
- Where explanations tie for a command, the parent's best come before its weaker ones. On a brief line, they're in the full report's order.
- "None lingered" and "no explanation fits" are the whole line, with no "fits best:" before them.
