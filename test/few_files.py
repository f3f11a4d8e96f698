#!/usr/bin/env python3
"""Runs the built program when it's short of open files."""
import os
import resource
import shutil
import subprocess
import time
from pathlib import Path

SMALL = "-s 700x500px -f left".split() + 8 * ["page"]
LARGE = "-s 1400x1000px -f left,top,left --sections 16".split() + 1024 * ["page"]


def start(job, cores, limit, inherited=()):
    shutil.rmtree("out", ignore_errors=True)
    return subprocess.Popen(
        [os.environ["PROGRAM"], "-o", "out", *job],
        env={**os.environ, "STET_CORES": str(cores)},
        preexec_fn=lambda: resource.setrlimit(resource.RLIMIT_NOFILE, (limit, limit)),
        pass_fds=inherited,
        stdout=subprocess.DEVNULL,
        stderr=subprocess.PIPE,
        text=True,
    )


def finish(run):
    try:
        _, errors = run.communicate(timeout=120)
    finally:
        run.kill()
    return run.returncode, errors


def output():
    return {path.name: path.read_bytes() for path in Path("out").glob("*")}


def whole_output(job):
    assert finish(start(job, 1, 64)) == (0, "")
    return output()


def check(run, whole, case):
    """The run has to succeed, or else say why not and leave nothing. Returns true for success."""
    code, errors = finish(run)
    found = output()
    report = case, code, errors, sorted(found)
    if code == 0:
        assert found == whole, report
    else:
        assert code in (2, 3) and found == {}, report
        assert errors.endswith(": too many files are open\n") and "is left" not in errors, report
    return code == 0


Path("page").write_bytes(b"P5 300 400 255\n" + b"A" * 300 * 400)
small, large = whole_output(SMALL), whole_output(LARGE)

# There's room for fewer cores. They'd race for the last files, so these are repeated.
for _ in range(40):
    assert check(start(SMALL, 2, 12), small, "2 cores")
for _ in range(10):
    assert check(start(LARGE, 64, 256), large, "64 cores")

# Files that the run inherits count toward its limit too.
spare = [os.open(os.devnull, os.O_RDONLY) for _ in range(20)]
for inherited in [], spare:
    for cores in 1, 2, 3, 4:
        for limit in range(len(inherited) + 3, len(inherited) + 42):
            check(start(SMALL, cores, limit, inherited), small, (cores, limit, len(inherited)))

# The files run out altogether once a sheet has been begun, as if another program had taken them.
for cores in 1, 4, 64:
    for delay in 0, 0, 0, 0.002, 0.02:
        run = start(LARGE, cores, 1024)
        while run.poll() is None and not any(Path("out").glob("*")):
            pass
        time.sleep(delay)
        if run.poll() is None:
            resource.prlimit(run.pid, resource.RLIMIT_NOFILE, (3, 3))
        check(run, large, (cores, delay))
