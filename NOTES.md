# Notes

## Open questions
SPEC.md is a short brief, so these were decided here.
- **What is protected content?** All of a page but a margin around it, and any boxes that the organizer names. The command doesn't look at the pixels to guess.
- **Where are blanks allowed?** Nowhere, unless the organizer names the page that they follow.
- **Which folds are there?** Each fold halves the packet, and the last one is the spine. There are no folds in thirds.
- **Which bitmaps?** Netpbm files, all of one size and kind. The sheets are of the same kind, so no color is converted.
- **Does part of a pixel count as lost?** No. Rules 4 and 5 are about whole pixels. A real crease can fall inside one, and so can the edge of a nudged leaf, so on exact paper the knife or the spine may take up to a pixel and a half of what's protected right at the limit.

## Rules that must always hold
1. If I follow the guide, my book has every page once, upright and in order.
2. Blank pages are only where I allowed them, and there are no more than it takes to fill the last sheet.
3. My pixels are moved and never changed, and the fast code gives just what a plain version would.
4. Nothing that I protected is cut off or lost in the spine. Such a layout is refused, and no other is refused for it.
5. Inner pages are nudged by the paper that's around them, so all pages are cut at the same place. No page spills onto its neighbor.
6. None of my files is overwritten, and a folder that has a guide has all of its sheets.

## Other rules
- The book is bound on the left, and all of its sheets are nested in one section.
- A sheet's back is drawn for turning the sheet over from left to right. Sheets have no crop or fold marks, and the guide gives the cuts as measurements.
- If the sheet has no room for whole pages, the book is made smaller, with a warning, as long as only margins are lost. Width comes off the fore-edge, and height off the head and the foot.
- The strip of a page that its nudge pushes past the spine isn't printed, and neither is the bleed on that side.
- Where a fold closes an edge, enough is cut off to open it, even if `--trim` is less. That's the first whole pixel past the thickness of a quarter of a sheet's leaves, whichever fold it is.
- The blanks are all together, and `--blanks-after 0` puts them first. An odd number of them moves each later page to the other side of its leaf. Options and messages count only the given pages.
- Lengths and nudges are rounded to the nearest pixel, and creases down to a whole one. So a page's head is less than a pixel from where exact paper would have it, and so is its spine edge, apart from the half pixel that its nudge may be rounded by. A thickness isn't rounded.
- There can be up to 12 folds, and up to 16,777,216 pixels in a length.
- A page has to be an ordinary file with exactly one image. A PAM file may also be gray or RGB, and then the sheets are PGM or PPM.
- A page is read a few rows at a time, so it mustn't be edited in place during a run. If its file is replaced, the sheet has one version of it, or the run fails.
- A run that fails removes what it wrote, and nothing else. It fails if a name that it needs is taken during the run. One that's killed may leave sheets with no guide, and unfinished files whose names end in `.part`, and the folder has to be emptied before the next.
- Long runs of zeros in a sheet, such as bare paper in PBM or CMYK, are left as holes in its file, so it may take less of the disk than its size.
