# Notes

## Open questions
- **When do two explanations "fit equally well"?** SPEC.md doesn't say. Here it's when they account for the same number of children. The others' counts are printed too, so a near tie is visible.
- **No watch can tell "never" from "later than the watch lasted".** Here "late" and "in batches" are offered only once the parent has been seen to collect, and "never" says how long the oldest child has waited.

## Rules that must always hold
1. A process whose main thread has ended while other threads still run is never counted as an uncollected child.
2. For each parent, the starting zombies plus the arrivals minus the departures equal the final count, and that's the number of zombies that the last look found.
3. Explanations that fit equally well are all shown, and none is called the best while another fits better.
4. A parent gets no credit for collecting the children that it left behind when it exited.
5. A new process that reuses a process ID is never taken for the old one.
6. The watcher only looks. It never signals, collects or changes a process.
