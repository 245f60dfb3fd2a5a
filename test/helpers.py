#!/usr/bin/env python3
"""Runs the built program with helpers that start other processes, as real ones do."""
import json
import os
import subprocess
import sys

with open("job.json", "w") as file:
    file.write('{"sample_rate":1,"recording":{"file":"take.wav","samples":600}}')


def write_program(name, source):
    with open(name, "w") as file:
        file.write(source)
    os.chmod(name, 0o755)


def master_with(source):
    write_program("helper", source)
    command = [os.environ["PROGRAM"], "job.json", "--helper", "./helper", "--out", "pieces"]
    return subprocess.run(command, capture_output=True, text=True, timeout=50)


def expect_success(source):
    ran = master_with(source)
    assert ran.returncode == 0, (source, ran)
    report = json.loads(ran.stdout)
    assert report["gain_db"] == 4 and len(report["pieces"]) == 2, (source, report)
    for piece in report["pieces"]:
        with open(piece["file"]) as file:
            assert file.read() == "audio\n", (source, piece)


# This does a helper's work, and touches no audio.
write_program("work", r"""#!/bin/sh
request=$(cat)
if [ "$1" = measure ]; then echo '{"loudness":-20,"peak":-9}'; exit; fi
output=${request##*'"output":"'}
samples=${request##*'"samples":'}
echo audio > "${output%%\"*}"
echo "{\"samples\":${samples%%,*}}"
""")

# Python starts a process to track a pool's resources, which ends just after Python does.
expect_success(f"""#!{sys.executable}
import multiprocessing, subprocess, sys
if __name__ == "__main__":
    with multiprocessing.get_context("spawn").Pool(1) as pool:
        pool.map(abs, [1])
    subprocess.run(["./work", sys.argv[1]], check=True)
""")

# A script keeps a log of its errors, and tee ends just after the script does.
expect_success("""#!/bin/bash
exec 2> >(tee -a helper.log >&2)
exec ./work "$1"
""")

# Whatever a helper's last process holds open, and wherever it runs, it's waited for. If it's the one
# that passes on the answer or writes the piece, those are whole.
LEAVE_GROUP = f"{sys.executable} -c 'import os, time; os.setsid(); time.sleep(0.5)'"
for last_process in ["sleep 0.5", LEAVE_GROUP]:
    for streams in ["", "> /dev/null 2>&1"]:
        expect_success(f'#!/bin/sh\n./work "$1"\n{last_process} {streams} &\n')

expect_success('#!/bin/bash\n./work "$1" > >(sleep 0.5; cat)\n')
expect_success('#!/bin/bash\ncat > >(sleep 0.5; ./work "$1")\n')
