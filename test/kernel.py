#!/usr/bin/env python3
"""Checks the built program, $PROGRAM, against what only a real kernel does.

This script, or a child of it, is the parent that's watched.
"""
import ctypes
import mmap
import os
import shutil
import signal
import subprocess
import tempfile
import threading
import time

LIBC = ctypes.CDLL(None)
PR_SET_NAME = 15
PR_SET_CHILD_SUBREAPER = 36


def fork(work=lambda: None):
    pid = os.fork()
    if pid == 0:
        try:
            work()
        finally:
            os._exit(0)
    return pid


def wait_until_shown_as_zombie(pid):
    deadline = time.monotonic() + 30
    while True:
        with open(f"/proc/{pid}/stat", "rb") as stat:
            if stat.read().rpartition(b")")[2].split()[0] == b"Z":
                return
        assert time.monotonic() < deadline, f"{pid} never became a zombie"
        time.sleep(0.01)


def wait_until_finished(pid):
    os.waitid(os.P_PID, pid, os.WEXITED | os.WNOWAIT)


def command_line(*arguments):
    return [os.environ["PROGRAM"], *map(str, arguments)]


def run(*arguments, stdout=subprocess.PIPE):
    command = command_line(*arguments)
    return subprocess.run(command, stdout=stdout, stderr=subprocess.PIPE, text=True, timeout=50)


def watch(*options):
    """Watches this script, and returns the report. The exit status has to be 0."""
    ended = run(os.getpid(), *options)
    assert ended.returncode == 0, ended
    return ended.stdout


def start_busy_watcher(pid):
    """Starts a watcher that's nearly always in the middle of a look, and waits for its first."""
    command = command_line(pid, "--every", "1ms")
    watcher = subprocess.Popen(command, stdout=subprocess.PIPE, stderr=subprocess.PIPE, text=True)
    expect(watcher.stderr.readline(), "Press Ctrl-C")
    return watcher


def expect(report, text):
    assert text in report, f"expected {text!r} in:\n{report[:2000]}"


def a_child_with_a_running_thread_is_not_counted():
    def end_main_thread():
        threading.Thread(target=time.sleep, args=[60]).start()
        LIBC.pthread_exit(None)

    child = fork(end_main_thread)
    try:
        wait_until_shown_as_zombie(child)
        expect(watch("--for", "300ms"), "No uncollected children were seen.")
    finally:
        os.kill(child, signal.SIGKILL)

    wait_until_finished(child)
    expect(watch("--for", "300ms"), "1 at the start + 0 arrived - 0 departed = 1 at the end")
    os.waitpid(child, 0)


def a_name_cannot_disguise_a_zombie():
    child = fork(lambda: LIBC.prctl(PR_SET_NAME, b"a) S 1\n\xff(", 0, 0, 0))
    wait_until_finished(child)
    expect(watch("--for", "300ms", "--history"), f"a) S 1\ufffd\ufffd( (pid {child}): already dead")
    os.waitpid(child, 0)


def names_that_share_15_bytes_are_one_command():
    with tempfile.TemporaryDirectory() as folder:
        children = []
        for name in ["export-invoices-pdf", "export-invoices-csv"]:
            path = os.path.join(folder, name)
            os.symlink(shutil.which("sh"), path)
            children.append(os.posix_spawn(path, ["sh", "-c", ":"], os.environ))
            wait_until_finished(children[-1])

    report = watch("--for", "300ms")
    expect(report, "Commands: export-invoices: 2 at the start + 0 arrived - 0 departed = 2 at the end")
    assert report.count("export-invoices") == 1, report
    for child in children:
        os.waitpid(child, 0)


def processes_may_vanish_during_a_look():
    watcher = start_busy_watcher(os.getpid())
    try:
        for _ in range(3000):
            os.waitpid(fork(), 0)
    finally:
        watcher.send_signal(signal.SIGINT)

    report, errors = watcher.communicate(timeout=50)
    assert watcher.returncode == 0, errors
    expect(report, "Watched for")


def a_large_pile_is_counted_exactly():
    children = [fork() for _ in range(2000)]
    for child in children:
        wait_until_finished(child)

    expect(watch("--for", "1s"), "2,000 at the start + 0 arrived - 0 departed = 2,000 at the end")

    # These would fail if watching had collected any of them.
    for child in children:
        os.waitpid(child, 0)


def a_lost_report_is_a_failure():
    with open("/dev/full", "w") as full:
        ended = run("--for", "1ms", stdout=full)
    assert ended.returncode == 3, ended
    expect(ended.stderr, "the report was lost")


def a_script_can_check_a_fix():
    options = ["--for", "500ms", "--leak-after", "100ms", "--fail-on-leak"]
    child = os.posix_spawnp("false", ["false"], os.environ)
    wait_until_finished(child)

    leaking = run(os.getpid(), *options)
    assert leaking.returncode == 1, leaking
    expect(leaking.stdout, "Leaks: 1 child, by 1 parent.")
    expect(leaking.stdout, "Commands: false: 1 at the start + 0 arrived - 0 departed = 1 at the end")

    # A lost report outranks the leak.
    with open("/dev/full", "w") as full:
        lost = run(os.getpid(), *options, stdout=full)
    assert lost.returncode == 3, lost

    os.waitpid(child, 0)
    expect(watch(*options), "No leaks seen.")


def a_brief_report_ends_with_the_same_status():
    def statuses(pid, *options, stdout=subprocess.DEVNULL):
        arguments = [pid, "--for", "300ms", "--leak-after", "50ms", *options]
        return [run(*arguments, *form, stdout=stdout).returncode for form in ([], ["--brief"])]

    child = fork()
    wait_until_finished(child)
    assert statuses(os.getpid()) == [0, 0]
    assert statuses(os.getpid(), "--fail-on-leak") == [1, 1]
    assert statuses(child, "--fail-on-leak") == [2, 2]
    with open("/dev/full", "w") as full:
        assert statuses(os.getpid(), "--fail-on-leak", stdout=full) == [3, 3]

    os.waitpid(child, 0)
    assert statuses(os.getpid(), "--fail-on-leak") == [0, 0]


def report_on_killed_parent(zombies, prepare=lambda: None):
    ready, tell_ready = os.pipe()

    def leak():
        signal.signal(signal.SIGCHLD, signal.SIG_DFL)
        for child in [fork() for _ in range(zombies)]:
            wait_until_finished(child)
        _kept = prepare()
        os.write(tell_ready, b"!")
        time.sleep(60)

    # The orphans come to this script, and vanish at once.
    LIBC.prctl(PR_SET_CHILD_SUBREAPER, 1, 0, 0, 0)
    signal.signal(signal.SIGCHLD, signal.SIG_IGN)
    parent = fork(leak)
    try:
        os.read(ready, 1)
        watcher = start_busy_watcher(parent)
        time.sleep(0.1)
    finally:
        os.kill(parent, signal.SIGKILL)

    return watcher.communicate(timeout=50)[0]


def a_parent_that_exits_during_a_look_collected_nothing():
    expect(report_on_killed_parent(500), "500 of those departed only when the parent exited")


def a_parent_that_is_slow_to_exit_collected_nothing():
    def grow():
        for _ in range(4):
            threading.Thread(target=time.sleep, args=[60]).start()
        return mmap.mmap(-1, 256 << 20, flags=mmap.MAP_PRIVATE | mmap.MAP_POPULATE)

    # Whether the zombies go before the memory is freed depends on which thread exits last.
    for _ in range(10):
        expect(report_on_killed_parent(20, grow), "20 of those departed only when the parent exited")


a_child_with_a_running_thread_is_not_counted()
a_name_cannot_disguise_a_zombie()
names_that_share_15_bytes_are_one_command()
processes_may_vanish_during_a_look()
a_large_pile_is_counted_exactly()
a_lost_report_is_a_failure()
a_script_can_check_a_fix()
a_brief_report_ends_with_the_same_status()
a_parent_that_exits_during_a_look_collected_nothing()
a_parent_that_is_slow_to_exit_collected_nothing()
