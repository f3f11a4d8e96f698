"""Draws 14 numbered A5 pages, at 100 dpi with a 3 mm bleed, in the folder that's named."""
import colorsys
import sys
from pathlib import Path

WIDTH, HEIGHT, BLOCK = 607, 851, 40

# Each digit is three blocks wide and five high. Each of its octal figures is a row.
DIGITS = ["75557", "26227", "71747", "71717", "55711", "74717", "74757", "71111", "75757", "75717"]


def page(number):
    rows = []
    for y in range(HEIGHT):
        color = colorsys.hsv_to_rgb(number / 14, 0.7 - 0.6 * y / HEIGHT, 0.95)
        rows.append(bytearray(bytes(int(255 * part) for part in color) * WIDTH))

    def draw_block(column, row):
        for y in range(row * BLOCK, (row + 1) * BLOCK):
            rows[y][3 * column * BLOCK : 3 * (column + 1) * BLOCK] = bytes(3 * BLOCK)

    for place, digit in enumerate(f"{number:02}"):
        for row, figure in enumerate(DIGITS[int(digit)]):
            for column in range(3):
                if int(figure) & (4 >> column):
                    draw_block(4 + 4 * place + column, 6 + row)
    for column in range(4, 11):
        draw_block(column, 12)  # The underline shows which way is up.
    return f"P6\n{WIDTH} {HEIGHT}\n255\n".encode() + b"".join(rows)


folder = Path(sys.argv[1])
folder.mkdir(parents=True, exist_ok=True)
for number in range(1, 15):
    (folder / f"{number:02}.ppm").write_bytes(page(number))
