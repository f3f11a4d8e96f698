FOLDING GUIDE

12 pages and 0 blanks, on 2 sheets, in 1 section.
The book is 2.0 mm (20 px) wide and 2.6 mm (26 px) high.

1. PRINT
The sheets are 7.0 mm (70 px) wide and 5.0 mm (50 px) high.
  Cut the paper for sheet 1 to 3.5 mm (35 px) wide and 5.0 mm (50 px) high.
Print at 254 dpi, with no scaling. Turn each sheet over from left to right, and print its back.

2. FOLD
Lay a sheet front up, as it's drawn below, with its top edge away from you. Don't turn it between folds.
  For sheet 1, skip the first fold.
  Lift the right edge, and lay it on the left edge.
  Lift the bottom edge, and lay it on the top edge.
  Give it a quarter turn clockwise.
The last fold is the spine, and is now on your left. Do the same with each sheet.

3. NEST
Open sheet 1 at its middle and put sheet 2 in it, spine to spine and top to top. Go on until the last sheet is innermost.
Stitch through the spine.

4. TRIM
Keep the spine on your left.
  Cut 0.4 mm (4 px) off the top.
  Cut the bottom, to leave a height of 2.6 mm (26 px).
  Cut the right, to leave a width of 2.0 mm (20 px).

THE SHEETS
Each arrow points to the top of its page.

Sheet 1. On top when it's folded: page 1
  sheet-1-front.pgm
  +-----------+
  | page 11 < |
  +-----------+
  | page 2  < |
  +-----------+
  sheet-1-back.pgm
  +-----------+
  | page 12 > |
  +-----------+
  | page 1  > |
  +-----------+

Sheet 2. On top when it's folded: page 3
  sheet-2-front.pgm
  +-----------+-----------+
  | page 9  < | page 8  > |
  +-----------+-----------+
  | page 4  < | page 5  > |
  +-----------+-----------+
  sheet-2-back.pgm
  +-----------+-----------+
  | page 7  < | page 10 > |
  +-----------+-----------+
  | page 6  < | page 3  > |
  +-----------+-----------+

THE BOOK
  right  page 1   a.pgm
  left   page 2   b.pgm
  right  page 3   a.pgm, nudged 1 px toward the spine
  left   page 4   b.pgm, nudged 1 px toward the spine
  right  page 5   a.pgm, nudged 2 px toward the spine
  left   page 6   b.pgm, nudged 2 px toward the spine
  right  page 7   a.pgm, nudged 2 px toward the spine
  left   page 8   b.pgm, nudged 2 px toward the spine
  right  page 9   a.pgm, nudged 1 px toward the spine
  left   page 10  b.pgm, nudged 1 px toward the spine
  right  page 11  a.pgm
  left   page 12  b.pgm
