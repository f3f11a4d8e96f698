FOLDING GUIDE

35 pages and 1 blank, on 5 sheets, in 4 sections.
The book is 2.0 mm (20 px) wide and 2.4 mm (24 px) high.
Warning: the sheet has no room for whole pages of 2.0 mm (20 px) by 2.6 mm (26 px), so their margins are cut.

1. PRINT
The sheets are 10.3 mm (103 px) wide and 6.1 mm (61 px) high.
  Cut the paper for sheet 1 to 5.1 mm (51 px) wide and 3.0 mm (30 px) high.
  Cut the paper for sheet 2 to 5.1 mm (51 px) wide and 6.1 mm (61 px) high.
  Cut the paper for sheet 3 to 5.1 mm (51 px) wide and 6.1 mm (61 px) high.
  Cut the paper for sheet 4 to 5.1 mm (51 px) wide and 6.1 mm (61 px) high.
  Cut the paper for sheet 5 to 5.1 mm (51 px) wide and 6.1 mm (61 px) high.
Print at 254 dpi, with no scaling. Turn each sheet over from left to right, and print its back.

2. FOLD
Lay a sheet front up, as it's drawn below, with its top edge away from you. Don't turn it between folds.
  For sheet 1, skip the first 2 folds.
  For sheet 2, skip the first fold.
  For sheet 3, skip the first fold.
  For sheet 4, skip the first fold.
  For sheet 5, skip the first fold.
  Lift the right edge, and lay it on the left edge.
  Lift the bottom edge, and lay it on the top edge.
  Lift the left edge, and lay it on the right edge.
  Leave it as it lies.
The last fold is the spine, and is now on your left. Do the same with each sheet.

3. NEST
In each section, open the first sheet at its middle and put the next in it, spine to spine and top to top. Go on until its last sheet is innermost.
  Section 1 is sheets 1 to 2. On top: blank
  Section 2 is sheet 3. On top: page 12
  Section 3 is sheet 4. On top: page 20
  Section 4 is sheet 5. On top: page 28
Stack the sections in order, with section 1 on top, every spine on your left and every top away from you.
Check the black marks on the spine. Each starts this far from the top edge, before trimming.
  Section 1: 0.3 mm (3 px)
  Section 2: 1.5 mm (15 px)
  Section 3: 0.3 mm (3 px)
  Section 4: 1.5 mm (15 px)
Sew each section through its spine, and to the one before it.

4. TRIM
Keep the spine on your left.
  Cut 0.3 mm (3 px) off the top.
  Cut the bottom, to leave a height of 2.4 mm (24 px).
  Cut the right, to leave a width of 2.0 mm (20 px).

THE SHEETS
Each arrow points to the top of its page.

Sheet 1. On top when it's folded: blank
  sheet-1-front.pgm
  +-----------+-----------+
  | page 1  ^ | page 10 ^ |
  +-----------+-----------+
  sheet-1-back.pgm
  +-----------+-----------+
  | page 11 ^ | blank   ^ |
  +-----------+-----------+

Sheet 2. On top when it's folded: page 2
  sheet-2-front.pgm
  +-----------+-----------+
  | page 3  ^ | page 8  ^ |
  +-----------+-----------+
  | page 4  v | page 7  v |
  +-----------+-----------+
  sheet-2-back.pgm
  +-----------+-----------+
  | page 9  ^ | page 2  ^ |
  +-----------+-----------+
  | page 6  v | page 5  v |
  +-----------+-----------+

Sheet 3. On top when it's folded: page 12
  sheet-3-front.pgm
  +-----------+-----------+
  | page 13 ^ | page 18 ^ |
  +-----------+-----------+
  | page 14 v | page 17 v |
  +-----------+-----------+
  sheet-3-back.pgm
  +-----------+-----------+
  | page 19 ^ | page 12 ^ |
  +-----------+-----------+
  | page 16 v | page 15 v |
  +-----------+-----------+

Sheet 4. On top when it's folded: page 20
  sheet-4-front.pgm
  +-----------+-----------+
  | page 21 ^ | page 26 ^ |
  +-----------+-----------+
  | page 22 v | page 25 v |
  +-----------+-----------+
  sheet-4-back.pgm
  +-----------+-----------+
  | page 27 ^ | page 20 ^ |
  +-----------+-----------+
  | page 24 v | page 23 v |
  +-----------+-----------+

Sheet 5. On top when it's folded: page 28
  sheet-5-front.pgm
  +-----------+-----------+
  | page 29 ^ | page 34 ^ |
  +-----------+-----------+
  | page 30 v | page 33 v |
  +-----------+-----------+
  sheet-5-back.pgm
  +-----------+-----------+
  | page 35 ^ | page 28 ^ |
  +-----------+-----------+
  | page 32 v | page 31 v |
  +-----------+-----------+

THE BOOK
  right  blank
  left   page 1   a.pgm
  right  page 2   b.pgm, nudged 1 px toward the spine
  left   page 3   a.pgm, nudged 1 px toward the spine
  right  page 4   b.pgm, nudged 2 px toward the spine
  left   page 5   a.pgm, nudged 2 px toward the spine
  right  page 6   b.pgm, nudged 2 px toward the spine
  left   page 7   a.pgm, nudged 2 px toward the spine
  right  page 8   b.pgm, nudged 1 px toward the spine
  left   page 9   a.pgm, nudged 1 px toward the spine
  right  page 10  b.pgm
  left   page 11  a.pgm
  right  page 12  b.pgm
  left   page 13  a.pgm
  right  page 14  b.pgm, nudged 1 px toward the spine
  left   page 15  a.pgm, nudged 1 px toward the spine
  right  page 16  b.pgm, nudged 1 px toward the spine
  left   page 17  a.pgm, nudged 1 px toward the spine
  right  page 18  b.pgm
  left   page 19  a.pgm
  right  page 20  b.pgm
  left   page 21  a.pgm
  right  page 22  b.pgm, nudged 1 px toward the spine
  left   page 23  a.pgm, nudged 1 px toward the spine
  right  page 24  b.pgm, nudged 1 px toward the spine
  left   page 25  a.pgm, nudged 1 px toward the spine
  right  page 26  b.pgm
  left   page 27  a.pgm
  right  page 28  b.pgm
  left   page 29  a.pgm
  right  page 30  b.pgm, nudged 1 px toward the spine
  left   page 31  a.pgm, nudged 1 px toward the spine
  right  page 32  b.pgm, nudged 1 px toward the spine
  left   page 33  a.pgm, nudged 1 px toward the spine
  right  page 34  b.pgm
  left   page 35  a.pgm
