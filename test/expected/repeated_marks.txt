FOLDING GUIDE

20 pages and 0 blanks, on 5 sheets, in 5 sections.
The book is 2.0 mm (20 px) wide and 2.6 mm (26 px) high.

1. PRINT
The sheets are 5.0 mm (50 px) wide and 3.6 mm (36 px) high.
Print at 254 dpi, with no scaling. Turn each sheet over from left to right, and print its back.

2. FOLD
Lay a sheet front up, as it's drawn below, with its top edge away from you. Don't turn it between folds.
  Lift the left edge, and lay it on the right edge.
  Leave it as it lies.
The last fold is the spine, and is now on your left. Do the same with each sheet.

3. NEST
In each section, open the first sheet at its middle and put the next in it, spine to spine and top to top. Go on until its last sheet is innermost.
  Section 1 is sheet 1. On top: page 1
  Section 2 is sheet 2. On top: page 5
  Section 3 is sheet 3. On top: page 9
  Section 4 is sheet 4. On top: page 13
  Section 5 is sheet 5. On top: page 17
Stack the sections in order, with section 1 on top, every spine on your left and every top away from you.
Check the black marks on the spine. Each starts this far from the top edge, before trimming.
  Section 1: 0.5 mm (5 px)
  Section 2: 1.5 mm (15 px)
  Section 3: 0.5 mm (5 px)
  Section 4: 1.5 mm (15 px)
  Section 5: 0.5 mm (5 px)
Sew each section through its spine, and to the one before it.

4. TRIM
Keep the spine on your left.
  Cut 0.5 mm (5 px) off the top.
  Cut the bottom, to leave a height of 2.6 mm (26 px).
  Cut the right, to leave a width of 2.0 mm (20 px).

THE SHEETS
Each arrow points to the top of its page.

Sheet 1. On top when it's folded: page 1
  sheet-1-front.pgm
  +-----------+-----------+
  | page 2  ^ | page 3  ^ |
  +-----------+-----------+
  sheet-1-back.pgm
  +-----------+-----------+
  | page 4  ^ | page 1  ^ |
  +-----------+-----------+

Sheet 2. On top when it's folded: page 5
  sheet-2-front.pgm
  +-----------+-----------+
  | page 6  ^ | page 7  ^ |
  +-----------+-----------+
  sheet-2-back.pgm
  +-----------+-----------+
  | page 8  ^ | page 5  ^ |
  +-----------+-----------+

Sheet 3. On top when it's folded: page 9
  sheet-3-front.pgm
  +-----------+-----------+
  | page 10 ^ | page 11 ^ |
  +-----------+-----------+
  sheet-3-back.pgm
  +-----------+-----------+
  | page 12 ^ | page 9  ^ |
  +-----------+-----------+

Sheet 4. On top when it's folded: page 13
  sheet-4-front.pgm
  +-----------+-----------+
  | page 14 ^ | page 15 ^ |
  +-----------+-----------+
  sheet-4-back.pgm
  +-----------+-----------+
  | page 16 ^ | page 13 ^ |
  +-----------+-----------+

Sheet 5. On top when it's folded: page 17
  sheet-5-front.pgm
  +-----------+-----------+
  | page 18 ^ | page 19 ^ |
  +-----------+-----------+
  sheet-5-back.pgm
  +-----------+-----------+
  | page 20 ^ | page 17 ^ |
  +-----------+-----------+

THE BOOK
  right  page 1   a.pgm
  left   page 2   b.pgm
  right  page 3   a.pgm
  left   page 4   b.pgm
  right  page 5   a.pgm
  left   page 6   b.pgm
  right  page 7   a.pgm
  left   page 8   b.pgm
  right  page 9   a.pgm
  left   page 10  b.pgm
  right  page 11  a.pgm
  left   page 12  b.pgm
  right  page 13  a.pgm
  left   page 14  b.pgm
  right  page 15  a.pgm
  left   page 16  b.pgm
  right  page 17  a.pgm
  left   page 18  b.pgm
  right  page 19  a.pgm
  left   page 20  b.pgm
