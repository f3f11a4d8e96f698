# Notes

## Open questions
SPEC.md is a short brief, so these were decided here.
- **What is protected content?** All of a page but a margin around it, and any boxes that the organizer names. The command doesn't look at the pixels to guess.
- **Where are blanks allowed?** Nowhere, unless the organizer names the page that they follow.
- **Which folds are there?** Each fold halves the packet, and the last one is the spine. There are no folds in thirds.
- **Which bitmaps?** Netpbm files, all of one size and kind. The sheets are of the same kind, so no color is converted.

## Rules that must always hold
1. If I follow the guide, my book has every page once, upright and in order. Each section is an unbroken run of it, of the size that I asked for, and no sheet belongs to two.
2. Blank pages are only where I allowed them, and there are no more than it takes to fill the last sheet. With `--sections`, that's the next multiple of 4 pages.
3. My pixels are moved and never changed, except that a spine mark covers those under it, and the fast code gives just what a plain version would.
4. Nothing that I protected is cut off or lost in the spine, or under a mark there. Such a layout is refused, and no other is refused for it.
5. Inner pages are nudged by the paper that's around them in their own section, so one set of cuts trims all pages at the same place, whatever their section or their sheet's size. No page spills onto its neighbor.
6. None of my files is overwritten, and a folder that has a guide had all of its sheets, just as they were written, when that guide was begun.
7. With `--spine-marks` and more than one section, if I fold and stack as the guide says, each section shows its mark on the spine, just where the guide puts it.
8. Outside the marks, every sheet is just as it is without them.
9. A book that gets a guide has each page just as the run checked it, before any sheet was begun.
10. A run that's short of open files succeeds, or leaves none of its files.
11. A refusal never says that more is lost than I protected.

## Other rules
- The book is bound on the left. Without `--sections`, it's one section of whole sheets, and the guide doesn't speak of sections.
- The last size in `--sections` repeats, and the section in which the book ends takes what's left, so no size is too large. A listed section that the book doesn't reach is a bad option, even if the book also lacks blanks.
- A section has as many whole sheets as it can fill, and at most one part sheet of each size, with smaller sheets outside larger ones. Sheets are numbered through the book, outermost first.
- A part sheet is what's left when a sheet is cut in two in place of each of its first folds, with each halved length rounded down to whole pixels. It takes the remaining folds, and is drawn like any sheet of its size. The guide has a line for each one's size, and for the folds that it skips.
- A spine mark is solid black, which in CMYK is full black ink and no other. It reaches its width from the fold onto its section's first page and its last, blank or not.
- Section 1's mark starts at the trimmed head, and each later one where the one before ended. One that would pass the trimmed foot starts at the head again, but one may end right at the foot.
- A mark's size is judged once it's rounded, so half a pixel counts as one. If it's under a pixel, or larger than the trimmed book, it's a bad option, even if the book has one section, lacks blanks or would lose content.
- A `--protect` box that isn't wholly on the bitmap is a bad option even if the book lacks blanks or the sheet is too small.
- A refusal names the edge that the protected area reaches furthest past, which needn't be the one where it loses most.
- The book's size and the three cuts are those that whole sheets give, even if none is used.
- A sheet's back is drawn for turning the sheet over from left to right. Sheets have no crop or fold marks, and the guide gives the cuts as measurements.
- If the sheet has no room for whole pages, the book is made smaller, with a warning, as long as only margins are lost. Width comes off the fore-edge, and height off the head and the foot.
- The strip of a page that its nudge pushes past the spine isn't printed, and neither is the bleed on that side.
- Pages are only nudged toward the spine, though a fold that closes the head also pushes out the layers inside it, by up to 0.1 mm with 16 pages to a sheet of the default paper, and 0.3 mm with 32.
- Where a fold closes an edge, enough is cut off to open it, even if `--trim` is less. That's the first whole pixel past the thickness of a quarter of a whole sheet's leaves, whichever fold it is, and the head and the foot get the same. So with a very small `--trim`, a job can be refused that a finer cut would allow.
- Rules 4 and 5 are about whole pixels. A real crease can fall inside one, and so can the edge of a nudged leaf, so on exact paper the knife or the spine may take part of a protected pixel right at the limit, but never all of it.
- Protected content has no allowance for the knife but the margin. Exact paper is just the size that the guide gives in pixels, and is cut at the guide's pixels. Its millimeters are rounded to a tenth, which can be out by nearly 5 pixels at 2,400 dpi.
- The blanks are all together, and `--blanks-after 0` puts them first. An odd number of them moves each later page to the other side of its leaf. Options and messages count only the given pages.
- Lengths, nudges and creases are rounded to the nearest pixel. So a page is within half a pixel of where exact paper would have it from head to foot, and within one from side to side. A thickness isn't rounded.
- There can be up to 12 folds, and up to 16,777,216 pixels in a length.
- A page has to be an ordinary file with exactly one image. A PAM file may also be gray or RGB, and then the sheets are PGM or PPM.
- A page that changes after all of it has been read doesn't fail the run. Before that, a new time or a new file counts as a change, even if the picture is the same.
- A run uses only as many cores as it has open files for, and may then print a warning about the limit though it succeeds. If even one core runs short, it exits with 2 if a page couldn't be opened, and otherwise with 3.
- With `--out`, the book's size and any warning are printed before the sheets are written. If they can't be, nothing is written.
- A run keeps to the folder that it opened. It finishes there if that's moved, and fails if it's removed. Another run for the same folder waits its turn.
- A run that fails removes the files that it wrote, unless they've been edited or replaced since, and nothing else. The folder stays. It fails if a name that it needs is taken during the run. One that's killed, or stopped by Ctrl-C, may leave sheets with no guide, and unfinished files whose names end in `.part`, and the folder has to be emptied before the next.
- Long runs of zeros in a sheet, such as bare paper in PBM or CMYK, are left as holes in its file, so it may take less of the disk than its size.
