FOLDING GUIDE

8 pages and 0 blanks, on 1 sheet.
The book is 2.0 mm (20 px) wide and 2.6 mm (26 px) high.

1. PRINT
The sheets are 7.0 mm (70 px) wide and 5.0 mm (50 px) high.
Print at 254 dpi, with no scaling. Turn each sheet over from left to right, and print its back.

2. FOLD
Lay a sheet front up, as it's drawn below, with its top edge away from you. Don't turn it between folds.
  Lift the right edge, and lay it on the left edge.
  Lift the bottom edge, and lay it on the top edge.
  Give it a quarter turn clockwise.
The last fold is the spine, and is now on your left. Do the same with each sheet.

3. NEST
There's only one sheet, so there's nothing to nest.
Stitch through the spine.

4. TRIM
Keep the spine on your left.
  Cut 0.4 mm (4 px) off the top.
  Cut the bottom, to leave a height of 2.6 mm (26 px).
  Cut the right, to leave a width of 2.0 mm (20 px).

THE SHEETS
Each arrow points to the top of its page.

Sheet 1. On top when it's folded: page 1
  sheet-1-front.pgm
  +----------+----------+
  | page 7 < | page 6 > |
  +----------+----------+
  | page 2 < | page 3 > |
  +----------+----------+
  sheet-1-back.pgm
  +----------+----------+
  | page 5 < | page 8 > |
  +----------+----------+
  | page 4 < | page 1 > |
  +----------+----------+

THE BOOK
  right  page 1  a.pgm
  left   page 2  b.pgm
  right  page 3  a.pgm, nudged 2 px toward the spine
  left   page 4  b.pgm, nudged 2 px toward the spine
  right  page 5  a.pgm, nudged 2 px toward the spine
  left   page 6  b.pgm, nudged 2 px toward the spine
  right  page 7  a.pgm
  left   page 8  b.pgm
