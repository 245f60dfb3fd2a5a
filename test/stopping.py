#!/usr/bin/env python3
"""Ends runs of the built program in several ways, and looks for what they leave behind."""
import os
import pty
import signal
import subprocess
import time

COMMAND = [os.environ["PROGRAM"], "job.json", "--helper", "./helper", "--out", "pieces"]

# The helper starts a process that leaves its group, as a daemon does, and notes both their ids.
START_DAEMON = """python3 -c 'import os, sys, time
os.setsid()
with open("started", "a") as file: file.write(f"{sys.argv[1]} {os.getpid()} ")
time.sleep(60)' $$ > /dev/null 2>&1 &
"""
HELPERS = 4
WAIT_FOR_ALL = f'until [ "$(wc -w < started)" -ge {2 * HELPERS} ]; do sleep 0.1; done\n'


def use_helper(script):
    open("started", "w").close()
    with open("helper", "w") as file:
        file.write("#!/bin/sh\n" + START_DAEMON + script)
    os.chmod("helper", 0o755)


def started():
    with open("started") as file:
        return [int(word) for word in file.read().split()]


def wait_for_helpers():
    deadline = time.monotonic() + 30
    while len(started()) < 2 * HELPERS:
        assert time.monotonic() < deadline, "the helpers didn't start"
        time.sleep(0.05)


def is_running(process):
    try:
        os.kill(process, 0)
    except ProcessLookupError:
        return False
    return True


def expect_nothing_left():
    assert len(started()) >= 2 * HELPERS
    assert not any(map(is_running, started())), "a process was left running"
    assert os.listdir("pieces") == [], "a run's folder was left behind"


def expect_failure(message, *options):
    ran = subprocess.run([*COMMAND, *options], capture_output=True, text=True, timeout=50)
    assert (ran.returncode, ran.stdout) == (1, "") and message in ran.stderr, ran
    expect_nothing_left()
    return ran


# These runs would inherit a signal that's ignored, as under nohup or in a shell's background job.
signal.signal(signal.SIGHUP, signal.SIG_DFL)
signal.signal(signal.SIGINT, signal.SIG_DFL)
with open("job.json", "w") as file:
    file.write('{"sample_rate":1,"recording":{"file":"take.wav","samples":%d}}' % (300 * HELPERS))

# The terminal closes, so the run can't even say that it was interrupted.
use_helper("wait\n")
process, terminal = pty.fork()
if process == 0:
    os.execv(COMMAND[0], COMMAND)
wait_for_helpers()
os.close(terminal)
assert os.waitstatus_to_exitcode(os.waitpid(process, 0)[1]) == -signal.SIGHUP
expect_nothing_left()

# One helper fails while the others are working, and what it says is passed on.
use_helper(WAIT_FOR_ALL + "mkdir failed 2> /dev/null || wait\necho 'no codec' >&2\nexit 3\n")
assert "no codec" in expect_failure("exited with code 3").stderr

# The helpers answer, but each leaves a process running.
use_helper(WAIT_FOR_ALL + """echo '{"loudness":-20,"peak":-3}'\n""")
expect_failure("the helper left a process running")

# Ctrl-C has to wait for helpers that carry on until they're killed, and still cleans up.
CARRY_ON = "for _ in $(seq 600); do sleep 0.1; done\n"
use_helper("trap '' TERM\n" + CARRY_ON)
run = subprocess.Popen(COMMAND, stderr=subprocess.DEVNULL)
wait_for_helpers()
run.send_signal(signal.SIGINT)
assert run.wait(50) == -signal.SIGINT
expect_nothing_left()

# The helpers time out, and get SIGTERM before they're killed.
use_helper("trap ': > warned' TERM\n" + CARRY_ON)
expect_failure("too few to subdivide", "--timeout", "8s", "--shortest", "1h")
assert os.path.exists("warned")
