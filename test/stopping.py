#!/usr/bin/env python3
"""Ends runs of the built program in several ways, and looks for what they leave behind."""
import os
import pty
import signal

import support
from support import expect_failure, master, start

# The helper starts a process that leaves its group, as a daemon does, and notes both their ids.
START_DAEMON = """python3 -c 'import os, sys, time
os.setsid()
with open("started", "a") as file: file.write(f"{sys.argv[1]} {os.getpid()} ")
time.sleep(60)' $$ > /dev/null 2>&1 &
"""
HELPERS = 4
WAIT_FOR_ALL = f'until [ "$(wc -w < started)" -ge {2 * HELPERS} ]; do sleep 0.1; done\n'


def use_helper(script):
    support.write_file("started", "")
    support.write_program("helper", "#!/bin/sh\n" + START_DAEMON + script)


def started():
    return [int(word) for word in support.read_file("started").split()]


def wait_for_helpers():
    support.wait_until(lambda: len(started()) >= 2 * HELPERS, "the helpers didn't start")


def is_running(process):
    try:
        os.kill(process, 0)
    except ProcessLookupError:
        return False
    return True


def expect_nothing_left():
    assert len(started()) >= 2 * HELPERS
    assert not any(map(is_running, started())), "a process was left running"
    assert os.listdir("pieces") == [], "a run's folder was left behind"


# These runs would inherit a signal that's ignored, as under nohup or in a shell's background job.
signal.signal(signal.SIGHUP, signal.SIG_DFL)
signal.signal(signal.SIGINT, signal.SIG_DFL)
support.write_job(300 * HELPERS)

# The terminal closes, so the run can't even say that it was interrupted.
use_helper("wait\n")
process, terminal = pty.fork()
if process == 0:
    os.execv(support.PROGRAM, support.command())
wait_for_helpers()
os.close(terminal)
assert os.waitstatus_to_exitcode(os.waitpid(process, 0)[1]) == -signal.SIGHUP
expect_nothing_left()

# One helper fails while the others are working, and what it says is passed on.
use_helper(WAIT_FOR_ALL + "mkdir failed 2> /dev/null || wait\necho 'no codec' >&2\nexit 3\n")
ran = master()
expect_failure(ran, 1, "exited with code 3")
assert "no codec" in ran.stderr, ran
expect_nothing_left()

# The helpers answer, but each leaves a process running.
use_helper(WAIT_FOR_ALL + support.PRINT_LEVELS)
expect_failure(master(), 1, "the helper left a process running")
expect_nothing_left()

# Ctrl-C has to wait for helpers that carry on until they're killed, and still cleans up.
CARRY_ON = "for _ in $(seq 600); do sleep 0.1; done\n"
use_helper("trap '' TERM\n" + CARRY_ON)
run = start()
wait_for_helpers()
run.send_signal(signal.SIGINT)
# `finish` would also wait for any helper that still had the run's standard error open.
assert run.wait(50) == -signal.SIGINT
expect_nothing_left()

# The helpers time out, and get SIGTERM before they're killed.
use_helper("trap ': > warned' TERM\n" + CARRY_ON)
expect_failure(master("--timeout", "8s", "--shortest", "1h"), 1, "too few to subdivide")
expect_nothing_left()
assert os.path.exists("warned")
