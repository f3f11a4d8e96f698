#!/usr/bin/env python3
"""Runs the built program, with its real vector code, on A5 pages of every kind.

Each page is then read back from where the guide's drawings say that it is, and compared with the
original. The sheets' sizes aren't multiples of their panels'. The sewn books have every size of
part sheet, and the largest has 12 folds. They're made again with spine marks, which have to be the
only difference.
"""
import os
import random
import re
import subprocess
import tempfile
from dataclasses import dataclass
from math import log2
from pathlib import Path

CMYK = "P7\nWIDTH {w}\nHEIGHT {h}\nDEPTH 4\nMAXVAL {max}\nTUPLTYPE CMYK\nENDHDR\n"


@dataclass(frozen=True)
class Kind:
    """A kind of Netpbm file."""

    template: str
    max_value: int
    bits: int  # in a pixel

    def header(self, width, height):
        return self.template.format(w=width, h=height, max=self.max_value).encode()

    def pixel_bytes(self, width, height):
        return (width * self.bits + 7) // 8 * height

    def black(self):
        """Returns a black pixel as an Image has it."""
        ink = self.max_value if self.template == CMYK else 0
        return b"1" if self.bits == 1 else ink.to_bytes(self.bits // 8, "big")


# Each kind is tried at this resolution, with this many pages.
CATALOGS = [
    (Kind("P6\n{w} {h}\n{max}\n", 255, 24), 300, 16),
    (Kind("P4\n{w} {h}\n", 1, 1), 300, 32),
    (Kind("P5\n{w} {h}\n{max}\n", 255, 8), 150, 32),
    (Kind("P5\n{w} {h}\n{max}\n", 65535, 16), 100, 32),
    (Kind("P6\n{w} {h}\n{max}\n", 65535, 48), 100, 16),
    (Kind(CMYK, 255, 32), 100, 16),
    (Kind(CMYK, 65535, 64), 100, 16),
]

# The sheet's size in millimeters, and its folds. The first has pages upright and upside down, and
# the second has them on both sides.
LAYOUTS = [((641, 451), ("right", "top", "left")), ((451, 641), ("top", "right", "bottom"))]


@dataclass(frozen=True)
class Job:
    """A book of A5 pages that have a bleed of 3 mm."""

    kind: Kind
    dpi: int
    page_count: int
    sheet: tuple
    folds: tuple
    section_size: int = None

    def pixels(self, millimeters):
        return int(millimeters * self.dpi / 25.4 + 0.5)

    def bleed(self):
        return self.pixels(3)

    def page_size(self):
        return self.pixels(148), self.pixels(210)

    def bitmap_size(self):
        return tuple(side + 2 * self.bleed() for side in self.page_size())

    def options(self):
        options = ["--dpi", str(self.dpi), "--bleed", "3mm", "-s", "{}x{}mm".format(*self.sheet)]
        options += ["-f", ",".join(self.folds)]
        return options + (["--sections", str(self.section_size)] if self.section_size else [])

    def section_of(self, page):
        """Returns the number of the page's section, and its first and last pages, all from 0."""
        size = self.section_size or self.page_count
        first = page - page % size
        return page // size, first, min(first + size, self.page_count) - 1

    def sheet_size(self, panel_count):
        """Returns the size of a sheet that has this many panels, and so may be a part sheet."""
        width, height = map(self.pixels, self.sheet)
        for edge in self.folds[: len(self.folds) - int(log2(panel_count))]:
            is_side = edge in ("left", "right")
            width, height = (width // 2, height) if is_side else (width, height // 2)
        return width, height


@dataclass(frozen=True)
class Panel:
    """A page's place on a side, as the guide draws it. Pages count from 0."""

    page: int
    area: tuple
    arrow: str


class Image:
    """A Netpbm file's pixels, with each one-bit pixel widened to a byte."""

    def __init__(self, path, size, bits):
        width, height = size
        row_bytes = (width * bits + 7) // 8
        self.data = path.read_bytes()[-row_bytes * height :]
        self.size, self.stride = bits // 8, row_bytes
        if bits == 1:
            self.data = bin(int.from_bytes(b"\1" + self.data, "big"))[3:].encode()
            self.size, self.stride = 1, 8 * row_bytes
        self.data = bytearray(self.data)

    def line(self, x, y, dx, dy, count):
        """Returns `count` pixels in a line, as a string for each byte of a pixel."""
        start, step = y * self.stride + x * self.size, dy * self.stride + dx * self.size
        ends = [start + byte + count * step for byte in range(self.size)]
        return [
            self.data[start + byte : end if end >= 0 else None : step]
            for byte, end in enumerate(ends)
        ]


def leaf_in(panel):
    """Returns a leaf's top left pixel as it's read, the direction of its lines, and its width."""
    left, top, right, bottom = panel.area
    x, y, dx, dy = {
        "^": (left, top, 1, 0),
        ">": (right - 1, top, 0, 1),
        "v": (right - 1, bottom - 1, -1, 0),
        "<": (left, bottom - 1, 0, -1),
    }[panel.arrow]
    return x, y, dx, dy, right - left if dx else bottom - top


def sides_in(guide, job):
    """Yields the file name, the size and the panels of each side that the guide draws."""
    for name, drawing in re.findall(r"  (sheet-\S+)\n((?:  [+|].*\n)+)", guide):
        rows = [re.findall(r"page (\d+) +(\S)", line) for line in drawing.splitlines()[1::2]]
        width, height = job.sheet_size(len(rows) * len(rows[0]))
        xs = [int(i * width / len(rows[0]) + 0.5) for i in range(len(rows[0]) + 1)]
        ys = [int(i * height / len(rows) + 0.5) for i in range(len(rows) + 1)]
        if "back" in name:
            xs = [width - x for x in reversed(xs)]
        panels = [
            Panel(int(number) - 1, (xs[i], ys[j], xs[i + 1], ys[j + 1]), arrow)
            for j, row in enumerate(rows)
            for i, (number, arrow) in enumerate(row)
        ]
        yield name, (width, height), panels


def mark_starts(guide):
    return [int(start) for start in re.findall(r"Section \d+: .*\((\d+) px", guide)]


def impose(folder, out, arguments):
    """Runs the program in the folder, and returns the guide that it writes."""
    command = [os.path.abspath(os.environ["PROGRAM"]), "-o", out, *arguments]
    subprocess.run(command, check=True, timeout=120, cwd=folder)
    return (folder / out / "guide.txt").read_text()


def make_pages(folder, job):
    """Writes pages of random pixels, and returns their names."""
    size = job.bitmap_size()
    names = [f"page{page}" for page in range(job.page_count)]
    for name in names:
        pixels = random.randbytes(job.kind.pixel_bytes(*size))
        (folder / name).write_bytes(job.kind.header(*size) + pixels)
    return names


def check_panel(job, sheet, panel, bitmap, head_cut):
    _, first, last = job.section_of(panel.page)
    nudge = job.pixels(0.1 * (min(panel.page - first, last - panel.page) // 2))
    (width, height), bleed = job.page_size(), job.bleed()
    x, y, dx, dy, across = leaf_in(panel)
    count = width - nudge
    indent, left = (0, bleed + nudge) if panel.page % 2 == 0 else (across - count, bleed)
    for row in range(height):
        drop = head_cut + row
        found = sheet.line(x + dx * indent - dy * drop, y + dy * indent + dx * drop, dx, dy, count)
        assert found == bitmap.line(left, bleed + row, 1, 0, count), row


def check_book(folder, job, pages):
    """Makes the book in `out`. Each page has to be there once, where the guide says that it is."""
    guide = impose(folder, "out", job.options() + pages)
    head_cut = int(re.search(r"\((\d+) px\) off the top", guide)[1])
    kind, seen = job.kind, []
    for name, size, panels in sides_in(guide, job):
        path = folder / "out" / name
        assert path.stat().st_size == len(kind.header(*size)) + kind.pixel_bytes(*size)
        sheet = Image(path, size, kind.bits)
        for panel in panels:
            bitmap = Image(folder / pages[panel.page], job.bitmap_size(), kind.bits)
            check_panel(job, sheet, panel, bitmap, head_cut)
            seen.append(panel.page)
    assert sorted(seen) == list(range(job.page_count))


def paint_mark(job, sheet, panel, start):
    width, height = job.pixels(2), job.pixels(80)
    x, y, dx, dy, across = leaf_in(panel)
    black = job.kind.black()
    for drop in range(start, start + height):
        for indent in range(width) if panel.page % 2 == 0 else range(across - width, across):
            at = (y + dy * indent + dx * drop) * sheet.stride
            at += (x + dx * indent - dy * drop) * sheet.size
            sheet.data[at : at + sheet.size] = black


def check_marks(folder, job, pages):
    """Makes the book in `out` again with spine marks, which have to be the only difference."""
    guide = impose(folder, "marked", job.options() + ["--spine-marks", "2x80mm"] + pages)
    starts = mark_starts(guide)
    for name, size, panels in sides_in((folder / "out/guide.txt").read_text(), job):
        wanted = Image(folder / "out" / name, size, job.kind.bits)
        for panel in panels:
            section, first, last = job.section_of(panel.page)
            if panel.page in (first, last):
                paint_mark(job, wanted, panel, starts[section])
        assert Image(folder / "marked" / name, size, job.kind.bits).data == wanted.data, name


def check_unsewn(folder, job):
    check_book(folder, job, make_pages(folder, job))


def check_sewn(folder, job):
    pages = make_pages(folder, job)
    check_book(folder, job, pages)
    check_marks(folder, job, pages)


LARGEST_PAGE_COUNT = 5 * 8192 - 4


def impose_largest(folder, options, pages):
    """Makes a book of 12 folds and 103 sections. Returns its guide, and all its sheets' bytes."""
    arguments = f"--trim 1px --thickness 0px {options}".split()
    arguments += ["-f", ",".join(["top", "left"] * 6), "--sections", "4," * 100 + "16380"]
    guide = impose(folder, "out", arguments + pages * (LARGEST_PAGE_COUNT // len(pages)))
    return guide, b"".join(path.read_bytes() for path in folder.glob("out/sheet-*"))


def check_largest(folder):
    """Each page is one pixel, which has to be on the sheets once."""
    for name, pixel in ("a", b"\1"), ("b", b"\2"):
        (folder / name).write_bytes(b"P5 1 1 255\n" + pixel)
    guide, ink = impose_largest(folder, "--margin 0px -s 129x193px", ["a", "b"])

    drawn = re.findall(r"\| page (\d+)", guide)
    assert sorted(map(int, drawn)) == list(range(1, LARGEST_PAGE_COUNT + 1))
    assert ink.count(1) == ink.count(2) == LARGEST_PAGE_COUNT // 2


def check_largest_marked(folder):
    """Each section has to get two black pixels."""
    (folder / "a").write_bytes(b"P5 3 3 255\n" + b"\1" * 9)
    guide, ink = impose_largest(folder, "--margin 1px -s 257x321px --spine-marks 1x1px", ["a"])

    assert mark_starts(guide) == [1 + section % 3 for section in range(103)]
    assert ink.count(0) == 2 * 103


def run(check, *arguments):
    """Runs a check in an empty folder of its own."""
    print(check.__name__, *arguments, flush=True)
    with tempfile.TemporaryDirectory(dir=".") as scratch:
        check(Path(scratch), *arguments)


random.seed(1)
for kind, dpi, page_count in CATALOGS:
    for sheet, folds in LAYOUTS:
        run(check_unsewn, Job(kind, dpi, page_count, sheet, folds))

        # A section of 28 pages has a quarter sheet, a half and a whole one, and the last has 8.
        run(check_sewn, Job(kind, min(dpi, 100), 36, sheet, folds, section_size=28))

run(check_largest)
run(check_largest_marked)
