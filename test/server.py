"""A server with a chosen mistake, for trying the watcher on real processes.

    python3 test/server.py never|late|batches|one-behind|prompt|forgets

It starts short jobs at uneven times for about 11 seconds, and then exits.
"""
import os
import sys
import time

FIRST_JOB_AT = 1.0
GAPS = [0.3, 0.9, 0.5, 1.3, 0.3, 0.7, 0.4, 1.1, 0.3, 0.6, 1.0]
LENGTH = 11.0
FAILING_JOBS = [0, 2, 3]


def start_job(job):
    command = "false" if job in FAILING_JOBS else "true"
    return os.posix_spawnp(command, [command], os.environ)


def collection_times(mistake, starts):
    """Returns when each job is collected. The list is short if the last ones never are."""
    return {
        "never": [],
        "late": [start + 1.6 for start in starts],
        "batches": [(start // 3.1 + 1) * 3.1 for start in starts],
        "one-behind": starts[1:],
        "prompt": starts,
        "forgets": [start + 0.2 for start in starts],
    }[mistake]


def serve(mistake):
    starts = [FIRST_JOB_AT + sum(GAPS[:job]) for job in range(len(GAPS) + 1)]
    events = [(at, job, "start") for job, at in enumerate(starts)]
    events += [(at, job, "wait") for job, at in enumerate(collection_times(mistake, starts))]

    began = time.monotonic()
    pids = {}
    for at, job, action in sorted(events + [(LENGTH, 0, "end")]):
        time.sleep(max(0, began + at - time.monotonic()))
        if action == "start":
            pids[job] = start_job(job)
        elif action == "wait" and not (mistake == "forgets" and job in FAILING_JOBS):
            os.waitpid(pids[job], 0)


if __name__ == "__main__":
    serve(sys.argv[1])
