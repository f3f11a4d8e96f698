FOLDING GUIDE

12 pages and 0 blanks, on 3 sheets.
The book is 16.9 mm (200 px) wide and 16.9 mm (200 px) high.

1. PRINT
The sheets are 40.0 mm (472 px) wide and 23.0 mm (272 px) high.
Print at 300 dpi, with no scaling. Turn each sheet over from left to right, and print its back.

2. FOLD
Lay a sheet front up, as it's drawn below, with its top edge away from you. Don't turn it between folds.
  Lift the right edge, and lay it on the left edge.
  Give it a half turn.
The last fold is the spine, and is now on your left. Do the same with each sheet.

3. NEST
Open sheet 1 at its middle and put sheet 2 in it, spine to spine and top to top. Go on until the last sheet is innermost.
Stitch through the spine.

4. TRIM
Keep the spine on your left.
  Cut 3.0 mm (36 px) off the top.
  Cut the bottom, to leave a height of 16.9 mm (200 px).
  Cut the right, to leave a width of 16.9 mm (200 px).

THE SHEETS
Each arrow points to the top of its page.

Sheet 1. On top when it's folded: page 1
  sheet-1-front.pbm
  +-----------+-----------+
  | page 11 v | page 2  v |
  +-----------+-----------+
  sheet-1-back.pbm
  +-----------+-----------+
  | page 1  v | page 12 v |
  +-----------+-----------+

Sheet 2. On top when it's folded: page 3
  sheet-2-front.pbm
  +-----------+-----------+
  | page 9  v | page 4  v |
  +-----------+-----------+
  sheet-2-back.pbm
  +-----------+-----------+
  | page 3  v | page 10 v |
  +-----------+-----------+

Sheet 3. On top when it's folded: page 5
  sheet-3-front.pbm
  +-----------+-----------+
  | page 7  v | page 6  v |
  +-----------+-----------+
  sheet-3-back.pbm
  +-----------+-----------+
  | page 5  v | page 8  v |
  +-----------+-----------+

THE BOOK
  right  page 1   p.pbm
  left   page 2   p.pbm
  right  page 3   p.pbm, nudged 1 px toward the spine
  left   page 4   p.pbm, nudged 1 px toward the spine
  right  page 5   p.pbm, nudged 2 px toward the spine
  left   page 6   p.pbm, nudged 2 px toward the spine
  right  page 7   p.pbm, nudged 2 px toward the spine
  left   page 8   p.pbm, nudged 2 px toward the spine
  right  page 9   p.pbm, nudged 1 px toward the spine
  left   page 10  p.pbm, nudged 1 px toward the spine
  right  page 11  p.pbm
  left   page 12  p.pbm
