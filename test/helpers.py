#!/usr/bin/env python3
"""Runs the built program with helpers that start other processes, as real ones do."""
import sys

import support
from support import expect_failure, expect_success, master, read_file, write_program


def expect_helper_works(source):
    print("trying", source)
    write_program("helper", source)
    report = expect_success(master())
    assert report["gain_db"] == 4 and len(report["pieces"]) == 2, report
    for piece in report["pieces"]:
        assert read_file(piece["file"]) == "audio\n", piece


support.write_job(600)

# Each helper below leaves its real work to this one.
support.write_shell_helper("work")

# Python starts a process to track a pool's resources, which ends just after Python does.
expect_helper_works(f"""#!{sys.executable}
import multiprocessing, subprocess, sys
if __name__ == "__main__":
    with multiprocessing.get_context("spawn").Pool(1) as pool:
        pool.map(abs, [1])
    subprocess.run(["./work", sys.argv[1]], check=True)
""")

# A script keeps a log of its errors, and tee ends just after the script does.
expect_helper_works("""#!/bin/bash
exec 2> >(tee -a helper.log >&2)
exec ./work "$1"
""")

# Whatever a helper's last process holds open, and wherever it runs, it's waited for. If it's the one
# that passes on the answer or writes the piece, those are whole.
LEAVE_GROUP = f"{sys.executable} -c 'import os, time; os.setsid(); time.sleep(0.5)'"
for last_process in ["sleep 0.5", LEAVE_GROUP]:
    for streams in ["", "> /dev/null 2>&1"]:
        expect_helper_works(f'#!/bin/sh\n./work "$1"\n{last_process} {streams} &\n')

expect_helper_works('#!/bin/bash\n./work "$1" > >(sleep 0.5; cat)\n')
expect_helper_works('#!/bin/bash\ncat > >(sleep 0.5; ./work "$1")\n')

# A helper that fails counts as timed out, if its last process is still running at --timeout.
write_program("helper", "#!/bin/sh\nsleep 20 &\nexit 3\n")
expect_failure(master("--timeout", "2s", "--shortest", "1h"), 1, "timed out")
