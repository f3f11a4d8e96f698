"""Times builds of impose, in turn, on four catalogs of about 2 GB each.

usage: catalogs.py [--runs N] [--only JOB,...] [--sections PAGES] [--spine-marks WxH]
                   [--out FOLDER] PAGES_FOLDER PROGRAM...

The pages are made in PAGES_FOLDER the first time, and take 9 GB. A peak of about 15 MB is this
script's own, which its child inherits, so the program's may be less.
"""
import argparse
import os
import shutil
import statistics
import subprocess
import tempfile
import time
from pathlib import Path

RGB = "P6\n{} {}\n255\n", 24
CMYK = "P7\nWIDTH {}\nHEIGHT {}\nDEPTH 4\nMAXVAL 255\nTUPLTYPE CMYK\nENDHDR\n", 32
PLATE = "P4\n{} {}\n", 1

# The page's size in millimeters, the sheet's, and the folds.
UPRIGHT_A4 = (210, 297), "900x640mm", "right,bottom,right"
SIDEWAYS_A5 = (148, 210), "450x320mm", "right,bottom"

# The kind of page, the resolution, the number of pages and the layout.
JOBS = {
    "rgb-a4": (RGB, 300, 96, UPRIGHT_A4),
    "cmyk-a5": (CMYK, 300, 96, SIDEWAYS_A5),
    "plates-a4": (PLATE, 2400, 32, UPRIGHT_A4),
    "plates-a5": (PLATE, 2400, 64, SIDEWAYS_A5),
}


def arguments(job, folder):
    """Makes the job's pages if they're missing, and returns its command line."""
    (header, bits), dpi, page_count, (page_size, sheet, folds) = JOBS[job]
    width, height = (round(side * dpi / 25.4) + 2 * round(3 * dpi / 25.4) for side in page_size)
    folder.mkdir(parents=True, exist_ok=True)
    pages = [folder / f"{number:03}" for number in range(page_count)]
    for page in pages:
        if not page.exists():
            pixels = os.urandom((width * bits + 7) // 8 * height)
            page.write_bytes(header.format(width, height).encode() + pixels)
    return ["--dpi", str(dpi), "--bleed", "3mm", "--sheet", sheet, "--folds", folds, *pages]


def measure(command, parent):
    """Returns the seconds that passed, the user and system time, and the peak memory in MB."""
    out = tempfile.mkdtemp(dir=parent)
    os.sync()
    start = time.monotonic()
    child = subprocess.Popen([*command, "--out", out], stdout=subprocess.DEVNULL)
    _, status, usage = os.wait4(child.pid, 0)
    seconds = time.monotonic() - start
    shutil.rmtree(out)
    assert status == 0
    return seconds, usage.ru_utime, usage.ru_stime, usage.ru_maxrss / 1024


parser = argparse.ArgumentParser()
parser.add_argument("--runs", type=int, default=5)
parser.add_argument("--only", default=",".join(JOBS))
parser.add_argument("--sections", help="sew each catalog from sections of these sizes")
parser.add_argument("--spine-marks", help="mark each section's spine")
parser.add_argument("--out", help="where to write the sheets, if not beside the pages")
parser.add_argument("pages", type=Path)
parser.add_argument("programs", nargs="+")
options = parser.parse_args()

for job in options.only.split(","):
    job_arguments = arguments(job, options.pages / job)
    if options.sections:
        job_arguments += ["--sections", options.sections]
    if options.spine_marks:
        job_arguments += ["--spine-marks", options.spine_marks]
    runs = {program: [] for program in options.programs}
    for _ in range(options.runs):
        for program, results in runs.items():
            results.append(measure([program, *job_arguments], options.out or options.pages))
    for program, results in runs.items():
        seconds, user, system, memory = map(statistics.median, zip(*results))
        print(
            f"{job:10} {program:12} {seconds:.2f} s (best {min(results)[0]:.2f}),"
            f" user {user:.2f} s, system {system:.2f} s, {memory:.0f} MB",
            flush=True,
        )
