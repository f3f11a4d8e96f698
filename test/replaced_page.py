#!/usr/bin/env python3
"""Replaces a page, once a run has checked it, with another picture of the same size and time.

A real disk often gives a new file the inode of one that was just removed, which the fake disk in
src/main.tests doesn't.
"""
import fcntl
import os
import subprocess
import time
from pathlib import Path


def save(name, ink):
    Path(name).write_bytes(b"P5 2 1 255\n" + 2 * ink)
    os.utime(name, (0, 0))


def by_rename():
    save("new", b"B")
    os.rename("new", "p4")


def after_removing():
    os.remove("p4")
    save("p4", b"B")


for replace in by_rename, after_removing:
    pages = ["p1", "p2", "p3", "p4"]
    for page in pages:
        save(page, b"A")
    time.sleep(0.05)  # So the disk's clock has ticked.

    # The run prints its summary once it has checked the pages, and then waits for this lock.
    out = replace.__name__
    os.mkdir(out)
    lock = os.open(out, os.O_RDONLY)
    fcntl.flock(lock, fcntl.LOCK_EX)
    options = f"-s 4x1px -f left --margin 0px --trim 0px -o {out}".split()
    command = [os.environ["PROGRAM"], *options, *pages]
    run = subprocess.Popen(command, stdout=subprocess.PIPE, stderr=subprocess.PIPE, text=True)
    run.stdout.readline()
    replace()
    os.close(lock)

    _, errors = run.communicate(timeout=60)
    assert run.returncode == 2 and errors.startswith("impose: p4: "), (out, run.returncode, errors)
    assert os.listdir(out) == [], out
