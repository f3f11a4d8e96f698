# Notes

## Rules that must always hold
1. If I follow the guide, my book has every page once, upright and in order. Each section is an unbroken run of it, of the size that I asked for, and no sheet belongs to two.
2. There are no blank pages unless I name the page that they follow, and then no more than it takes to fill the last sheet. With `--sections`, that's the next multiple of 4 pages.
3. My pixels are moved and never changed, and the fast code gives just what a plain version would. A spine mark covers the pixels under it, and outside the marks every sheet is just as it is without them.
4. Nothing that I protected is cut off, lost in the spine or under a mark. That's all of a page but its margin, and any boxes that I name. Such a layout is refused, no other is refused for it, and a refusal never says that more is lost than I protected.
5. Inner pages are nudged by the paper that's around them in their own section, so one set of cuts trims all pages at the same place, whatever their section or their sheet's size. No page spills onto its neighbor.
6. None of my files is overwritten. A folder that has a guide had all of its sheets, just as they were written, when that guide was begun. They have each page just as the run checked it, before any sheet was begun.
7. With `--spine-marks` and more than one section, if I fold and stack as the guide says, each section shows its mark on the spine, just where the guide puts it.
8. A run that's short of open files succeeds, or leaves none of its files.

## Other rules
These are the ones that neither SPEC.md nor README.md gives.

### Pages and blanks
- A page has to be an ordinary file with exactly one image. A PAM file may also be gray or RGB, and then the sheets are PGM or PPM.
- The blanks are all together, and `--blanks-after 0` puts them first. An odd number of them moves each later page to the other side of its leaf. Options and messages count only the given pages.

### Sheets
- There can be up to 12 folds, and up to 16,777,216 pixels in a length. No size in `--sections` is too large.
- Sheets are numbered through the book, outermost first.
- A sheet's back is drawn for turning the sheet over from left to right. Sheets have no crop or fold marks, and the guide gives the cuts as measurements.
- A part sheet is what's left when a sheet is cut in two in place of each of its first folds, with each halved length rounded down to whole pixels. It takes the remaining folds, and is drawn like any sheet of its size.

### Nudges and cuts
- The book's size and the three cuts are those that whole sheets give, even if none is used.
- If the sheet has no room for whole pages, the book is made smaller, with a warning, as long as only margins are lost. Width comes off the fore-edge, and height off the head and the foot.
- Where a fold closes an edge, enough is cut off to open it, even if `--trim` is less. That's the first whole pixel past the thickness of a quarter of a whole sheet's leaves, whichever fold it is, and the head and the foot get the same. So with a very small `--trim`, a job can be refused that a finer cut would allow.
- The strip of a page that its nudge pushes past the spine isn't printed, and neither is the bleed on that side.
- Pages are only nudged toward the spine, though a fold that closes the head also pushes out the layers inside it, by up to 0.1 mm with 16 pages to a sheet of the default paper, and 0.3 mm with 32.
- Lengths, nudges and creases are rounded to the nearest pixel, though a thickness isn't, so rules 4 and 5 are about whole pixels. A page is within half a pixel of where exact paper would have it from head to foot, and within one from side to side.
- Protected content has no allowance for the knife but the margin. Exact paper is just the size that the guide gives in pixels, and is cut at the guide's pixels. Its millimeters are rounded to a tenth, which can be out by nearly 5 pixels at 2,400 dpi.

### Spine marks
- In CMYK, a mark is full black ink and no other. It's printed even if its section's first or last page is a blank.
- Until the marks start again at the head, each begins where the one before ended. One may end right at the foot.
- A mark's size is judged once it's rounded, so half a pixel counts as one. It's judged even if the book has one section.

### Refusals
- A refusal names the edge that the protected area reaches furthest past, which needn't be the one where it loses most.
- A mark of a bad size, a box that isn't wholly on the bitmap and a listed section that the book doesn't reach are bad options even if the book also lacks blanks or would lose content. Such a box is one even if the sheet is too small.
- A box on a page that doesn't exist is a bad option too. But the layout is refused first if it lacks blanks, if the sheet is too small, or if it would lose part of an earlier box or of what's inside a page's margins.

### A run and its files
- With `--out`, the book's size and any warning are printed before the sheets are written. If they can't be, nothing is written.
- A page that changes after all of it has been read doesn't fail the run. Before that, a new time or a new file counts as a change, even if the picture is the same.
- A run that's short of open files may print a warning about the limit though it succeeds. If it fails, it exits with 2 if a page couldn't be opened, and otherwise with 3.
- A run keeps to the folder that it opened. It finishes there if that's moved, and fails if it's removed, or if a name that it needs is taken meanwhile. Another run for the same folder waits its turn.
- A run that fails leaves the folder itself. One that's killed, or stopped by Ctrl-C, may also leave sheets with no guide, and unfinished files whose names end in `.part`. Then the folder has to be emptied before the next run.
- Long runs of zeros in a sheet, such as bare paper in PBM or CMYK, are left as holes in its file, so it may take less of the disk than its size.
