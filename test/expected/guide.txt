FOLDING GUIDE

14 pages and 2 blanks, on 2 sheets.
The book is 148.0 mm (1480 px) wide and 210.0 mm (2100 px) high.

1. PRINT
The sheets are 450.0 mm (4500 px) wide and 320.0 mm (3200 px) high.
Print at 254 dpi, with no scaling. Turn each sheet over from left to right, and print its back.

2. FOLD
Lay a sheet front up, as it's drawn below, with its top edge away from you. Don't turn it between folds.
  Lift the right edge, and lay it on the left edge.
  Lift the bottom edge, and lay it on the top edge.
  Give it a quarter turn clockwise.
The last fold is the spine, and is now on your left. Do the same with each sheet.

3. NEST
Open sheet 1 at its middle and put sheet 2 in it, spine to spine and top to top. Go on until the last sheet is innermost.
Stitch through the spine.

4. TRIM
Keep the spine on your left.
  Cut 7.5 mm (75 px) off the top.
  Cut the bottom, to leave a height of 210.0 mm (2100 px).
  Cut the right, to leave a width of 148.0 mm (1480 px).

THE SHEETS
Each arrow points to the top of its page.

Sheet 1. On top when it's folded: page 1
  sheet-1-front.pgm
  +-----------+-----------+
  | blank   < | blank   > |
  +-----------+-----------+
  | page 2  < | page 3  > |
  +-----------+-----------+
  sheet-1-back.pgm
  +-----------+-----------+
  | page 13 < | page 14 > |
  +-----------+-----------+
  | page 4  < | page 1  > |
  +-----------+-----------+

Sheet 2. On top when it's folded: page 5
  sheet-2-front.pgm
  +-----------+-----------+
  | page 11 < | page 10 > |
  +-----------+-----------+
  | page 6  < | page 7  > |
  +-----------+-----------+
  sheet-2-back.pgm
  +-----------+-----------+
  | page 9  < | page 12 > |
  +-----------+-----------+
  | page 8  < | page 5  > |
  +-----------+-----------+

THE BOOK
  right  page 1   p1.pgm
  left   page 2   p2.pgm
  right  page 3   p3.pgm, nudged 2 px toward the spine
  left   page 4   p4.pgm, nudged 2 px toward the spine
  right  page 5   p5.pgm, nudged 3 px toward the spine
  left   page 6   p6.pgm, nudged 3 px toward the spine
  right  page 7   p7.pgm, nudged 5 px toward the spine
  left   page 8   p8.pgm, nudged 5 px toward the spine
  right  page 9   p9.pgm, nudged 5 px toward the spine
  left   page 10  p10.pgm, nudged 5 px toward the spine
  right  page 11  p11.pgm, nudged 3 px toward the spine
  left   page 12  p12.pgm, nudged 3 px toward the spine
  right  page 13  p13.pgm, nudged 2 px toward the spine
  left   blank
  right  blank
  left   page 14  p14.pgm
