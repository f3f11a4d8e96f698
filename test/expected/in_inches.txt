FOLDING GUIDE

13 pages and 3 blanks, on 2 sheets.
The book is 4.8 mm (19 px) wide and 6.3 mm (25 px) high.
Warning: the sheet has no room for whole pages of 5.1 mm (20 px) by 6.6 mm (26 px), so their margins are cut.

1. PRINT
The sheets are 16.0 mm (63 px) wide and 11.4 mm (45 px) high.
Print at 100 dpi, with no scaling. Turn each sheet over from left to right, and print its back.

2. FOLD
Lay a sheet front up, as it's drawn below, with its top edge away from you. Don't turn it between folds.
  Lift the left edge, and lay it on the right edge.
  Lift the top edge, and lay it on the bottom edge.
  Give it a quarter turn counterclockwise.
The last fold is the spine, and is now on your left. Do the same with each sheet.

3. NEST
Open sheet 1 at its middle and put sheet 2 in it, spine to spine and top to top. Go on until the last sheet is innermost.
Stitch through the spine.

4. TRIM
Keep the spine on your left.
  Cut 0.8 mm (3 px) off the top.
  Cut the bottom, to leave a height of 6.3 mm (25 px).
  Cut the right, to leave a width of 4.8 mm (19 px).

THE SHEETS
Each arrow points to the top of its page.

Sheet 1. On top when it's folded: page 1
  sheet-1-front.pam
  +-----------+-----------+
  | page 3  < | page 2  > |
  +-----------+-----------+
  | page 11 < | page 12 > |
  +-----------+-----------+
  sheet-1-back.pam
  +-----------+-----------+
  | page 1  < | page 4  > |
  +-----------+-----------+
  | page 13 < | page 10 > |
  +-----------+-----------+

Sheet 2. On top when it's folded: page 5
  sheet-2-front.pam
  +-----------+-----------+
  | blank   < | page 6  > |
  +-----------+-----------+
  | page 7  < | page 8  > |
  +-----------+-----------+
  sheet-2-back.pam
  +-----------+-----------+
  | page 5  < | blank   > |
  +-----------+-----------+
  | page 9  < | blank   > |
  +-----------+-----------+

THE BOOK
  right  page 1   c.pam
  left   page 2   c.pam
  right  page 3   c.pam, nudged 1 px toward the spine
  left   page 4   c.pam, nudged 1 px toward the spine
  right  page 5   c.pam, nudged 1 px toward the spine
  left   page 6   c.pam, nudged 1 px toward the spine
  right  blank
  left   blank
  right  blank
  left   page 7   c.pam, nudged 2 px toward the spine
  right  page 8   c.pam, nudged 1 px toward the spine
  left   page 9   c.pam, nudged 1 px toward the spine
  right  page 10  c.pam, nudged 1 px toward the spine
  left   page 11  c.pam, nudged 1 px toward the spine
  right  page 12  c.pam
  left   page 13  c.pam
