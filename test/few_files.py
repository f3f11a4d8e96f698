#!/usr/bin/env python3
"""Runs the built program when it's short of open files."""
import os
import resource
import shutil
import subprocess
from pathlib import Path

SMALL = "-s 700x500px -f left".split() + 8 * ["page"]
LARGE = "-s 1400x1000px -f left,top,left --sections 16".split() + 1024 * ["page"]


def start(job, cores, limit):
    shutil.rmtree("out", ignore_errors=True)
    return subprocess.Popen(
        [os.environ["PROGRAM"], "-o", "out", *job],
        env={**os.environ, "STET_CORES": str(cores)},
        preexec_fn=lambda: resource.setrlimit(resource.RLIMIT_NOFILE, (limit, limit)),
        stdout=subprocess.DEVNULL,
        stderr=subprocess.PIPE,
        text=True,
    )


def output():
    return {path.name: path.read_bytes() for path in Path("out").glob("*")}


def whole_output(job):
    run = start(job, 1, 64)
    assert run.communicate(timeout=120)[1] == "" and run.returncode == 0
    return output()


def check(run, whole, case):
    """The run has to succeed, or else say why not and leave nothing."""
    _, errors = run.communicate(timeout=120)
    found = output()
    report = case, run.returncode, errors, sorted(found)
    if run.returncode == 0:
        assert found == whole, report
    else:
        assert run.returncode in (2, 3) and found == {}, report
        assert errors.endswith(": too many files are open\n") and "is left" not in errors, report


Path("page").write_bytes(b"P5 300 400 255\n" + b"A" * 300 * 400)
small, large = whole_output(SMALL), whole_output(LARGE)

# The cores race for the last files, so these are repeated.
for _ in range(40):
    check(start(SMALL, 2, 12), small, "2 cores")
for _ in range(10):
    check(start(LARGE, 64, 256), large, "64 cores")
