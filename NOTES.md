# Notes

## Open questions
SPEC.md is a short brief, so these were decided here.
- **What is protected content?** All of a page but a margin around it, and any boxes that the organizer names. The command doesn't look at the pixels to guess.
- **Where are blanks allowed?** Nowhere, unless the organizer names the page that they follow.
- **Which folds are there?** Each fold halves the packet, and the last one is the spine. There are no folds in thirds.
- **Which bitmaps?** Netpbm files, all of one size and kind. The sheets are of the same kind, so no color is converted.

## Rules that must always hold
1. If I follow the guide, my book has every page once, upright and in order.
2. Blank pages are only where I allowed them, and there are no more than it takes to fill the last sheet.
3. My pixels are moved and never changed, and the fast code gives just what a plain version would.
4. Nothing that I protected is cut off or lost in the spine. Such a layout is refused, and no other is refused for it.
5. Inner pages are nudged by the paper that's around them, so all pages are cut at the same place. No page spills onto its neighbor.
6. None of my files is overwritten, and a folder that has a guide has all of its sheets.
