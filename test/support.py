"""What the scripts share. Each starts in an empty folder, with the built program in $PROGRAM."""
import json
import os
import subprocess
import time

PROGRAM = os.environ["PROGRAM"]
PROJECT = os.path.dirname(os.path.dirname(os.path.abspath(__file__)))


def read_file(path):
    with open(path) as file:
        return file.read()


def write_file(path, text):
    with open(path, "w") as file:
        file.write(text)


def write_job(samples, rate=1, path="job.json", file="take.wav", **lists):
    recording = {"file": file, "samples": samples}
    write_file(path, json.dumps({"sample_rate": rate, "recording": recording, **lists}))


def write_program(path, source):
    write_file(path, source)
    os.chmod(path, 0o755)


PRINT_LEVELS = """echo '{"loudness":-20,"peak":-9}'"""


def write_shell_helper(path="helper", measure=PRINT_LEVELS, process='echo audio > "$output"'):
    """Writes a helper that touches no audio, from a shell command for each task.

    `measure` prints the answer, and `process` writes the file $output. $request has the last 1000
    bytes of the request, since a shell takes too long to search all of a large one.
    """
    source = r"""#!/bin/sh
request=$(tail -c 1000)
if [ "$1" = measure ]; then MEASURE; exit; fi
output=${request##*'"output":"'}
output=${output%%\"*}
samples=${request##*'"samples":'}
PROCESS
echo "{\"samples\":${samples%%,*}}"
"""
    write_program(path, source.replace("MEASURE", measure).replace("PROCESS", process))


def command(*options, job="job.json", helper="./helper", out="pieces"):
    return [PROGRAM, job, "--helper", helper, "--out", out, *options]


def start(*options, cwd=None, variables=None, **paths):
    """Starts a run. `paths` may have the `job`, `helper` or `out` for `command`."""
    return subprocess.Popen(
        command(*options, **paths),
        cwd=cwd,
        env={**os.environ, **(variables or {})},
        stdout=subprocess.PIPE,
        stderr=subprocess.PIPE,
        text=True,
    )


def finish(process, timeout=50):
    """Waits for a run to end, and kills one that takes too long."""
    try:
        stdout, stderr = process.communicate(timeout=timeout)
    finally:
        process.kill()
    return subprocess.CompletedProcess(process.args, process.returncode, stdout, stderr)


def master(*options, timeout=50, **settings):
    return finish(start(*options, **settings), timeout)


def expect_success(ran):
    """Returns the run's report."""
    assert ran.returncode == 0, ran
    return json.loads(ran.stdout)


def expect_failure(ran, exit_code, message):
    assert (ran.returncode, ran.stdout) == (exit_code, "") and message in ran.stderr, ran


def wait_until(condition, complaint):
    deadline = time.monotonic() + 30
    while not condition():
        assert time.monotonic() < deadline, complaint
        time.sleep(0.02)
