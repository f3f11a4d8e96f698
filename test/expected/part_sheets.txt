FOLDING GUIDE

28 pages and 0 blanks, on 3 sheets, in 1 section.
The book is 2.0 mm (20 px) wide and 2.6 mm (26 px) high.

1. PRINT
The sheets are 10.3 mm (103 px) wide and 7.1 mm (71 px) high.
  Cut the paper for sheet 1 to 5.1 mm (51 px) wide and 3.5 mm (35 px) high.
  Cut the paper for sheet 2 to 5.1 mm (51 px) wide and 7.1 mm (71 px) high.
Print at 254 dpi, with no scaling. Turn each sheet over from left to right, and print its back.

2. FOLD
Lay a sheet front up, as it's drawn below, with its top edge away from you. Don't turn it between folds.
  For sheet 1, skip the first 2 folds.
  For sheet 2, skip the first fold.
  Lift the right edge, and lay it on the left edge.
  Lift the bottom edge, and lay it on the top edge.
  Lift the left edge, and lay it on the right edge.
  Leave it as it lies.
The last fold is the spine, and is now on your left. Do the same with each sheet.

3. NEST
Open sheet 1 at its middle and put sheet 2 in it, spine to spine and top to top. Go on until the last sheet is innermost.
Stitch through the spine.

4. TRIM
Keep the spine on your left.
  Cut 0.4 mm (4 px) off the top.
  Cut the bottom, to leave a height of 2.6 mm (26 px).
  Cut the right, to leave a width of 2.0 mm (20 px).

THE SHEETS
Each arrow points to the top of its page.

Sheet 1. On top when it's folded: page 1
  sheet-1-front.pgm
  +-----------+-----------+
  | page 2  ^ | page 27 ^ |
  +-----------+-----------+
  sheet-1-back.pgm
  +-----------+-----------+
  | page 28 ^ | page 1  ^ |
  +-----------+-----------+

Sheet 2. On top when it's folded: page 3
  sheet-2-front.pgm
  +-----------+-----------+
  | page 4  ^ | page 25 ^ |
  +-----------+-----------+
  | page 5  v | page 24 v |
  +-----------+-----------+
  sheet-2-back.pgm
  +-----------+-----------+
  | page 26 ^ | page 3  ^ |
  +-----------+-----------+
  | page 23 v | page 6  v |
  +-----------+-----------+

Sheet 3. On top when it's folded: page 7
  sheet-3-front.pgm
  +-----------+-----------+-----------+-----------+
  | page 8  ^ | page 21 ^ | page 20 ^ | page 9  ^ |
  +-----------+-----------+-----------+-----------+
  | page 13 v | page 16 v | page 17 v | page 12 v |
  +-----------+-----------+-----------+-----------+
  sheet-3-back.pgm
  +-----------+-----------+-----------+-----------+
  | page 10 ^ | page 19 ^ | page 22 ^ | page 7  ^ |
  +-----------+-----------+-----------+-----------+
  | page 11 v | page 18 v | page 15 v | page 14 v |
  +-----------+-----------+-----------+-----------+

THE BOOK
  right  page 1   a.pgm
  left   page 2   b.pgm
  right  page 3   a.pgm, nudged 1 px toward the spine
  left   page 4   b.pgm, nudged 1 px toward the spine
  right  page 5   a.pgm, nudged 1 px toward the spine
  left   page 6   b.pgm, nudged 1 px toward the spine
  right  page 7   a.pgm, nudged 2 px toward the spine
  left   page 8   b.pgm, nudged 2 px toward the spine
  right  page 9   a.pgm, nudged 2 px toward the spine
  left   page 10  b.pgm, nudged 2 px toward the spine
  right  page 11  a.pgm, nudged 3 px toward the spine
  left   page 12  b.pgm, nudged 3 px toward the spine
  right  page 13  a.pgm, nudged 3 px toward the spine
  left   page 14  b.pgm, nudged 3 px toward the spine
  right  page 15  a.pgm, nudged 3 px toward the spine
  left   page 16  b.pgm, nudged 3 px toward the spine
  right  page 17  a.pgm, nudged 3 px toward the spine
  left   page 18  b.pgm, nudged 3 px toward the spine
  right  page 19  a.pgm, nudged 2 px toward the spine
  left   page 20  b.pgm, nudged 2 px toward the spine
  right  page 21  a.pgm, nudged 2 px toward the spine
  left   page 22  b.pgm, nudged 2 px toward the spine
  right  page 23  a.pgm, nudged 1 px toward the spine
  left   page 24  b.pgm, nudged 1 px toward the spine
  right  page 25  a.pgm, nudged 1 px toward the spine
  left   page 26  b.pgm, nudged 1 px toward the spine
  right  page 27  a.pgm
  left   page 28  b.pgm
