#!/usr/bin/env python3
"""Runs the built program, with its real vector code, on A5 pages of every kind.

Each page is then read back from where the guide's drawings say that it is, and compared with the
original. The sheets' sizes aren't multiples of their panels'. The sewn books have every size of
part sheet, and the largest has 12 folds. They're made again with spine marks, which have to be the
only difference.
"""
import os
import random
import re
import subprocess
import tempfile
from math import log2
from pathlib import Path

CMYK = "P7\nWIDTH {w}\nHEIGHT {h}\nDEPTH 4\nMAXVAL {max}\nTUPLTYPE CMYK\nENDHDR\n"

# The header, its largest value, the bits in a pixel, the resolution and the number of pages.
KINDS = [
    ("P6\n{w} {h}\n{max}\n", 255, 24, 300, 16),
    ("P4\n{w} {h}\n", 1, 1, 300, 32),
    ("P5\n{w} {h}\n{max}\n", 255, 8, 150, 32),
    ("P5\n{w} {h}\n{max}\n", 65535, 16, 100, 32),
    ("P6\n{w} {h}\n{max}\n", 65535, 48, 100, 16),
    (CMYK, 255, 32, 100, 16),
    (CMYK, 65535, 64, 100, 16),
]

# The first has pages upright and upside down, and the second has them on both sides.
LAYOUTS = [("641x451mm", "right,top,left"), ("451x641mm", "top,right,bottom")]


class Image:
    """A Netpbm file's pixels, with each one-bit pixel widened to a byte."""

    def __init__(self, path, width, height, bits):
        row_bytes = (width * bits + 7) // 8
        self.data = path.read_bytes()[-row_bytes * height :]
        self.size, self.stride = bits // 8, row_bytes
        if bits == 1:
            self.data = bin(int.from_bytes(b"\1" + self.data, "big"))[3:].encode()
            self.size, self.stride = 1, 8 * row_bytes
        self.data = bytearray(self.data)

    def line(self, x, y, dx, dy, count):
        """Returns `count` pixels in a line, as a string for each byte of a pixel."""
        start, step = y * self.stride + x * self.size, dy * self.stride + dx * self.size
        ends = [start + byte + count * step for byte in range(self.size)]
        return [
            self.data[start + byte : end if end >= 0 else None : step]
            for byte, end in enumerate(ends)
        ]


def leaf_in(area, arrow):
    """Returns a leaf's top left pixel as it's read, the direction of its lines, and its width."""
    left, top, right, bottom = area
    x, y, dx, dy = {
        "^": (left, top, 1, 0),
        ">": (right - 1, top, 0, 1),
        "v": (right - 1, bottom - 1, -1, 0),
        "<": (left, bottom - 1, 0, -1),
    }[arrow]
    return x, y, dx, dy, right - left if dx else bottom - top


def paint_mark(sheet, area, arrow, is_recto, start, width, height, black):
    x, y, dx, dy, across = leaf_in(area, arrow)
    for drop in range(start, start + height):
        for indent in range(width) if is_recto else range(across - width, across):
            at = (y + dy * indent + dx * drop) * sheet.stride
            at += (x + dx * indent - dy * drop) * sheet.size
            sheet.data[at : at + sheet.size] = black


def check_panel(sheet, area, arrow, page, is_recto, nudge, bleed, width, height, head_cut):
    x, y, dx, dy, across = leaf_in(area, arrow)
    count = width - nudge
    indent = 0 if is_recto else across - count
    for row in range(height):
        drop = head_cut + row
        found = sheet.line(x + dx * indent - dy * drop, y + dy * indent + dx * drop, dx, dy, count)
        assert found == page.line(bleed + (nudge if is_recto else 0), bleed + row, 1, 0, count), row


def check(folder, header, max_value, bits, dpi, page_count, sheet_size, folds, section=None):
    def pixels(millimeters):
        return int(millimeters * dpi / 25.4 + 0.5)

    bleed, width, height = pixels(3), pixels(148), pixels(210)
    w, h = width + 2 * bleed, height + 2 * bleed
    paths = [folder / f"page{index}" for index in range(page_count)]
    for path in paths:
        start = header.format(w=w, h=h, max=max_value).encode()
        path.write_bytes(start + random.randbytes((w * bits + 7) // 8 * h))

    out = folder / "out"
    options = ["--dpi", str(dpi), "--bleed", "3mm", "-s", sheet_size, "-f", folds, "-o", out]
    if section:
        options += ["--sections", str(section)]
    subprocess.run([os.environ["PROGRAM"], *options, *paths], check=True, timeout=120)

    if section:
        marked = folder / "marked"
        options += ["--spine-marks", "2x80mm", "-o", marked]
        subprocess.run([os.environ["PROGRAM"], *options, *paths], check=True, timeout=120)
        starts = re.findall(r"Section \d+: .*\((\d+) px", (marked / "guide.txt").read_text())
        black_ink = max_value if header == CMYK else 0
        black = b"1" if bits == 1 else black_ink.to_bytes(bits // 8, "big")

    seen = []
    guide = (out / "guide.txt").read_text()
    head_cut = int(re.search(r"\((\d+) px\) off the top", guide)[1])
    for name, drawing in re.findall(r"  (sheet-\S+)\n((?:  [+|].*\n)+)", guide):
        rows = [re.findall(r"page (\d+) +(\S)", line) for line in drawing.splitlines()[1::2]]
        sheet_w, sheet_h = (pixels(int(side)) for side in sheet_size[:-2].split("x"))
        for edge in folds.split(",")[: folds.count(",") + 1 - int(log2(len(rows) * len(rows[0])))]:
            is_side = edge in ("left", "right")
            sheet_w, sheet_h = (sheet_w // 2, sheet_h) if is_side else (sheet_w, sheet_h // 2)
        start = header.format(w=sheet_w, h=sheet_h, max=max_value).encode()
        assert (out / name).stat().st_size == len(start) + (sheet_w * bits + 7) // 8 * sheet_h
        sheet = Image(out / name, sheet_w, sheet_h, bits)
        xs = [int(i * sheet_w / len(rows[0]) + 0.5) for i in range(len(rows[0]) + 1)]
        ys = [int(i * sheet_h / len(rows) + 0.5) for i in range(len(rows) + 1)]
        if "back" in name:
            xs = [sheet_w - x for x in reversed(xs)]
        for j, row in enumerate(rows):
            for i, (number, arrow) in enumerate(row):
                index = int(number) - 1
                first = index - index % (section or page_count)
                last = min(first + (section or page_count), page_count) - 1
                nudge = pixels(0.1 * (min(index - first, last - index) // 2))
                area = (xs[i], ys[j], xs[i + 1], ys[j + 1])
                page = Image(paths[index], w, h, bits)
                sizes = bleed, width, height, head_cut
                check_panel(sheet, area, arrow, page, index % 2 == 0, nudge, *sizes)
                seen.append(index)
                if section and index in (first, last):
                    mark = int(starts[index // section]), pixels(2), pixels(80), black
                    paint_mark(sheet, area, arrow, index == first, *mark)
        if section:
            assert Image(marked / name, sheet_w, sheet_h, bits).data == sheet.data, name
    assert sorted(seen) == list(range(page_count))


def check_largest(folder, sections):
    """Makes a book of 12 folds from pages of one pixel, which has to be on the sheets once."""
    page_count = 5 * 8192 - 4
    for name, pixel in ("a", b"\1"), ("b", b"\2"):
        (folder / name).write_bytes(b"P5 1 1 255\n" + pixel)
    options = "--margin 0px --trim 1px --thickness 0px -s 129x193px -o out".split()
    options += ["-f", ",".join(["top", "left"] * 6), "--sections", sections]
    command = [os.path.abspath(os.environ["PROGRAM"]), *options, *"ab" * (page_count // 2)]
    subprocess.run(command, check=True, timeout=120, cwd=folder)

    drawn = re.findall(r"\| page (\d+)", (folder / "out/guide.txt").read_text())
    assert sorted(map(int, drawn)) == list(range(1, page_count + 1))
    ink = b"".join(path.read_bytes() for path in folder.glob("out/sheet-*"))
    assert ink.count(1) == ink.count(2) == page_count // 2


def check_largest_marked(folder):
    """Makes a book of 12 folds and 103 sections, each of which has two black pixels."""
    (folder / "a").write_bytes(b"P5 3 3 255\n" + b"\1" * 9)
    options = "--margin 1px --trim 1px --thickness 0px -s 257x321px -o out".split()
    options += ["--spine-marks", "1x1px"]
    options += ["-f", ",".join(["top", "left"] * 6), "--sections", "4," * 100 + "16380"]
    command = [os.path.abspath(os.environ["PROGRAM"]), *options, *"a" * (5 * 8192 - 4)]
    subprocess.run(command, check=True, timeout=120, cwd=folder)

    starts = re.findall(r"Section \d+: .*\((\d+) px", (folder / "out/guide.txt").read_text())
    assert list(map(int, starts)) == [1 + section % 3 for section in range(103)]
    assert sum(path.read_bytes().count(0) for path in folder.glob("out/sheet-*")) == 2 * 103


random.seed(1)
for kind in KINDS:
    for layout in LAYOUTS:
        print(kind[1:], layout, flush=True)
        with tempfile.TemporaryDirectory(dir=".") as scratch:
            check(Path(scratch), *kind, *layout)

# A section of 28 pages has a quarter sheet, a half and a whole one, and the last has 8.
for header, max_value, bits, dpi, _ in KINDS:
    for layout in LAYOUTS:
        print("sewn", (max_value, bits), layout, flush=True)
        with tempfile.TemporaryDirectory(dir=".") as scratch:
            check(Path(scratch), header, max_value, bits, min(dpi, 100), 36, *layout, 28)

with tempfile.TemporaryDirectory(dir=".") as scratch:
    check_largest(Path(scratch), "4," * 100 + "16380")

with tempfile.TemporaryDirectory(dir=".") as scratch:
    check_largest_marked(Path(scratch))
