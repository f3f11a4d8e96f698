FOLDING GUIDE

18 pages and 2 blanks, on 3 sheets, in 2 sections.
The book is 2.0 mm (20 px) wide and 2.6 mm (26 px) high.

1. PRINT
The sheets are 7.0 mm (70 px) wide and 5.0 mm (50 px) high.
  Cut the paper for sheet 2 to 3.5 mm (35 px) wide and 5.0 mm (50 px) high.
Print at 254 dpi, with no scaling. Turn each sheet over from left to right, and print its back.

2. FOLD
Lay a sheet front up, as it's drawn below, with its top edge away from you. Don't turn it between folds.
  For sheet 2, skip the first fold.
  Lift the right edge, and lay it on the left edge.
  Lift the bottom edge, and lay it on the top edge.
  Give it a quarter turn clockwise.
The last fold is the spine, and is now on your left. Do the same with each sheet.

3. NEST
In each section, open the first sheet at its middle and put the next in it, spine to spine and top to top. Go on until its last sheet is innermost.
  Section 1 is sheet 1. On top: page 1
  Section 2 is sheets 2 to 3. On top: page 9
Stack the sections in order, with section 1 on top, every spine on your left and every top away from you.
Check the black marks on the spine. Each starts this far from the top edge, before trimming.
  Section 1: 0.4 mm (4 px)
  Section 2: 1.2 mm (12 px)
Sew each section through its spine, and to the one before it.

4. TRIM
Keep the spine on your left.
  Cut 0.4 mm (4 px) off the top.
  Cut the bottom, to leave a height of 2.6 mm (26 px).
  Cut the right, to leave a width of 2.0 mm (20 px).

THE SHEETS
Each arrow points to the top of its page.

Sheet 1. On top when it's folded: page 1
  sheet-1-front.pgm
  +-----------+-----------+
  | page 7  < | page 6  > |
  +-----------+-----------+
  | page 2  < | page 3  > |
  +-----------+-----------+
  sheet-1-back.pgm
  +-----------+-----------+
  | page 5  < | page 8  > |
  +-----------+-----------+
  | page 4  < | page 1  > |
  +-----------+-----------+

Sheet 2. On top when it's folded: page 9
  sheet-2-front.pgm
  +-----------+
  | blank   < |
  +-----------+
  | page 10 < |
  +-----------+
  sheet-2-back.pgm
  +-----------+
  | page 18 > |
  +-----------+
  | page 9  > |
  +-----------+

Sheet 3. On top when it's folded: page 11
  sheet-3-front.pgm
  +-----------+-----------+
  | page 17 < | page 16 > |
  +-----------+-----------+
  | page 12 < | page 13 > |
  +-----------+-----------+
  sheet-3-back.pgm
  +-----------+-----------+
  | page 15 < | blank   > |
  +-----------+-----------+
  | page 14 < | page 11 > |
  +-----------+-----------+

THE BOOK
  right  page 1   a.pgm
  left   page 2   b.pgm
  right  page 3   a.pgm, nudged 1 px toward the spine
  left   page 4   b.pgm, nudged 1 px toward the spine
  right  page 5   a.pgm, nudged 1 px toward the spine
  left   page 6   b.pgm, nudged 1 px toward the spine
  right  page 7   a.pgm
  left   page 8   b.pgm
  right  page 9   a.pgm
  left   page 10  b.pgm
  right  page 11  a.pgm, nudged 1 px toward the spine
  left   page 12  b.pgm, nudged 1 px toward the spine
  right  page 13  a.pgm, nudged 2 px toward the spine
  left   page 14  b.pgm, nudged 2 px toward the spine
  right  page 15  a.pgm, nudged 2 px toward the spine
  left   page 16  b.pgm, nudged 2 px toward the spine
  right  page 17  a.pgm, nudged 1 px toward the spine
  left   blank
  right  blank
  left   page 18  b.pgm
