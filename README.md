# Folded Catalog Imposer

`impose` lays page bitmaps out on printing sheets, so that the sheets fold, nest and trim into a book. It writes an image for each side of each sheet, and a folding guide.

    stet build -o tmp/impose
    python3 demo/make_pages.py tmp/pages
    tmp/impose --dpi 100 --bleed 3mm --sheet 450x320mm --folds right,bottom \
      --blanks-after 13 --out tmp/sheets tmp/pages/*.ppm
    cat tmp/sheets/guide.txt

Without `--out`, it checks the job and prints the guide. [Here is a guide](test/expected/guide.txt).

Pages are binary Netpbm files of one size and kind, in reading order: one-bit PBM, gray PGM, RGB PPM or CMYK PAM, with up to 16 bits to a channel. The sheets are of the same kind, so no color is converted. Lengths end in `mm`, `in` or `px`.

Each fold halves the sheet, so there are no folds in thirds, and the book is bound on the left. The command doesn't look at the pixels to guess what's protected.

| Option | Default | Meaning |
|-|-|-|
| `--sheet WxH` | | The sheets' size. |
| `--folds EDGE,...` | | For each fold, the edge that's lifted and laid on the opposite one: `left`, `right`, `top` or `bottom`. The last fold is the spine. One fold gives 4 pages to a sheet, two give 8, and so on. |
| `--out FOLDER` | | A new or empty folder. |
| `--dpi N` | 300 | The resolution of the pages, and so of the sheets. |
| `--bleed LENGTH` | 0mm | The border of each bitmap that's meant to be cut off. |
| `--margin LENGTH` | 5mm | The border of each page that may be lost to the knife or the spine. The rest is protected. |
| `--protect PAGE:WxH+X+Y` | | Protects a box too, in pixels from the top left of that page's bitmap. The box has to be wholly on the bitmap. It can be repeated. |
| `--trim LENGTH` | 3mm | The least that's cut off the head, the foot and the fore-edge. |
| `--thickness LENGTH` | 0.1mm | The paper's thickness. A page is nudged toward the spine by this much for each layer around it. |
| `--blanks-after PAGE` | no blanks | Allows blanks after that page, to fill the last sheet. |
| `--sections PAGES,...` | one section of whole sheets | Sews the book from sections of these sizes, in multiples of 4 pages. The last size repeats. |
| `--spine-marks WxH` | no marks | Prints a black bar on each section's spine, a step lower each time. It reaches W from the fold each way, and is H high. |

An option that's repeated keeps its last value, except `--protect`, whose boxes add up.

It exits with 1 if the layout is refused, 2 for a bad option or page, and 3 if the output can't be written.

A refusal says how many protected columns or rows are past an edge. If there's a gap between the edge and the first of them, it also says how far they reach:

    page 1 would lose 0.5 mm (2 px) of protected content at the fore-edge, reaching 2.8 mm (11 px) too far, in a book of …

## During a run
**Pages** are all checked before any sheet is begun, and each is printed as it was then. If one is edited, replaced or swapped before it's been read, the run exits with 2 and names it. Two things can't be seen: an edit that keeps a file's size and time, and one that's paused for the whole run.

**Leave the folder alone until guide.txt is there.** If a sheet is missing, replaced or edited by the time the last one is finished, the run exits with 3 and names it. It can't see an edit that keeps the sheet's size and time, or one to a `.part` file that it's still writing.

**If it's short of open files,** it uses fewer cores. If there aren't enough for one, it exits with 2 or 3 and says why.

A run that fails leaves no guide. It removes the files that it wrote, apart from any that you've edited or replaced. If the folder can't be synced, clearing up may stop early, and the run then says that some output is left.

## A sewn catalog
In one thick section, the middle pages lose much of their margin to the spine. With `--sections`, a page is nudged only by the paper around it in its own section, and the book is filled only to a multiple of 4 pages. This sews the same pages as a section of 4 and one of 12:

    tmp/impose --dpi 100 --bleed 3mm --sheet 450x320mm --folds right,bottom \
      --sections 4,12 --blanks-after 13 --out tmp/sewn tmp/pages/*.ppm

The sizes count from the front and include blanks. The book has to reach each section that's listed, and the one in which it ends takes only what's left. What doesn't fill a whole sheet goes on a half sheet, a quarter sheet and so on, outside the larger ones. Here sheets 1 and 2 are halves, and the guide has these lines among its steps:

    14 pages and 2 blanks, on 3 sheets, in 2 sections.
      Cut the paper for sheet 1 to 225.0 mm (886 px) wide and 320.0 mm (1260 px) high.
      Cut the paper for sheet 2 to 225.0 mm (886 px) wide and 320.0 mm (1260 px) high.
      For sheet 1, skip the first fold.
      For sheet 2, skip the first fold.
      Section 1 is sheet 1. On top: page 1
      Section 2 is sheets 2 to 3. On top: page 5

[Here is the whole guide of another sewn book](test/expected/two_sections.txt). At 16 pages to a sheet, `--sections 32` makes 100 pages into three sections of two sheets and a last one of a quarter sheet, with no blanks.

## Spine marks
Add `--spine-marks 1x10mm` to the sewn catalog, and each section gets a black bar on the outside of its fold. The bars step down from the trimmed head, and start there again before one would pass the foot. So a section that's missing, doubled or out of order breaks the stairs. The guide says where to look before you sew:

    Check the black marks on the spine. Each starts this far from the top edge, before trimming.
      Section 1: 7.4 mm (29 px)
      Section 2: 17.3 mm (68 px)

A book of one section gets no mark. A size that's under a pixel, or larger than the trimmed book, is a bad option. A mark is printed over its section's first and last pages, so the layout is refused if it would cover protected content. Keep W within `--margin`, and any `--protect` boxes clear of it.

There's no warning if marks repeat in height, as tall ones soon do, or if one falls on a page that's black there. Either can hide a section that's out of place.

## Speed
Each of these catalogs has about 2 GB of pages, which were already in the system's cache. The times are on four cores, and include syncing the sheets to a disk that takes about 3 GB a second. bench/catalogs.py runs them, and they take about as long with `--sections` and `--spine-marks`.

| Pages | On the sheet | Time | Memory |
|-|-|-|-|
| 96 A4, RGB, 300 dpi | upright or upside down | 1.05 s | 8 MB |
| 96 A5, CMYK, 300 dpi | on their sides | 0.73 s | 147 MB |
| 32 A4, one bit, 2400 dpi | upright or upside down | 0.79 s | 8 MB |
| 64 A5, one bit, 2400 dpi | on their sides | 0.87 s | 289 MB |

Each core draws one side of a sheet at a time. If the pages lie on their sides, it holds one row of them. To use less memory, set `STET_CORES` to fewer cores.

## What's proved
These hold for every job, unless the run crashes. The numbers are those of the rules in NOTES.md.

The proofs cover working out the layout and drawing the sheets in memory. They don't cover the guide's text, or that the finished files hold what was drawn. Those are [only tested](#whats-only-tested).

- **Order (1).** Folding, nesting and stacking the sheets gives each page once, upright and in order, for any folds, sections and part sheets. The proof uses the model of paper in src/bindery.stet.
- **Sections (1).** Each is an unbroken run of the book, of the size that was asked for unless the book ends first, and no sheet belongs to two. It has as many whole sheets as it can fill, and at most one part sheet of each size, with the smaller outside. A part sheet has the size that halving gives. Without `--sections`, there's one section of whole sheets.
- **Blanks (2)** are only where they were allowed, and are fewer than a sheet's worth, or fewer than 4 with `--sections`.
- **Pixels (3).** For every kind of page, the vector code draws just what the plain version in src/plain_sides.stet does. Outside the spine marks, each pixel is the page's pixel that belongs there, unchanged, or else bare paper.
- **Protected content (4).** A job that's otherwise valid is accepted just when nothing protected is cut off, lost in the spine or under a mark, as src/job_rules.stet defines those. Each protected pixel is then drawn between the spine and the knife, and clear of any mark. Real creases and nudges aren't whole pixels, so part of a pixel at the very edge may be lost, but never all of it. A page that's said to lose content does.
- **Refusals (4).** The amount that's said to be lost is the number of one protected area's own columns or rows that are past the named edge. No refusal, for an edge or for a mark, gives more than a protected area of that page has. A job with a box that's off the bitmap is never accepted, or said to lose content at an edge. Which edge is named, and how far the area reaches, are only tested.
- **Position (5).** Each page is nudged by the paper around it in its own section, to the nearest pixel. One set of cuts trims all pages at the same place, on whole and part sheets alike. No page spills onto its neighbor, and pages are laid out by creases that are within half a pixel of the real ones. The book is small enough to leave room for `--trim`. That the head and the foot each get their share of that room is only tested.
- **Files (6).** The program makes no call that replaces a file. It writes in one folder, and only after it has locked that and found it empty. A file is synced before it gets its name, and the guide is begun only after the work on the sheets has ended without a failure. The guide gets its name only if, once it was begun, each sheet on the run's list still had the size, time and inode that were noted for it. A page fails to be read if it gives fewer bytes than were asked for, or if it no longer has those three once they're read. That every sheet is on the list, and that each file's details are noted at the right moment, are only tested.
- **Spine marks (3, 7).** If they're asked for and there's more than one section, each section's first and last pages have its mark, and no other page has one. It's solid black, starts at the fold, has the size that was asked for, and steps down from the trimmed head as described above. Drawing it changes no other pixel, and the knife takes no part of it. If a mark is at most half as high as the book, neighboring marks never overlap in height. A size that doesn't fit the book is refused. That asking for marks moves no page is only tested.
- **Options.** Once their text has been read, the job's lengths, folds, sections, marks and blanks each come from their own option, and no `--protect` box is left out.
- **Crashes.** No file can crash the parser of headers. Placing a page and clearing around it can't crash, once their arguments have passed the checks below.

## What's checked as it runs
- That a part of a page and its place fit their bitmaps, and that the buffers have the right sizes, on each call of `raster.place` and `raster.clear_around`. A mark is drawn by `raster.place` too.
- The indexes of the slats, the strips and the writer, and overflow in the layout's arithmetic. A slip there would stop the run.

## What's only tested
- That the guide's words give the layout's sizes, folds, sections and cuts, so that following them gives the book. A second model of paper folds, nests, stacks and cuts the printed pixels. It also does that without the guide, for every sequence of up to four folds and some longer ones, and for generated jobs with boxes, sections and small trims.
- That each mark is where the guide's words put it once the paper is folded and stacked, and that a run with marks differs from one without in nothing else. test/full_size.py compares the two on the built program, for every kind of page.
- Reading the options' text, their defaults, and the wording and amounts in messages.
- What a header says, and how many bytes a pixel and a row take, which the proofs take from the code.
- The path between the files and the drawing: that the rows come from the right place in the right page, and that every side gets a file with its name, its header and all its rows, marks included. The writer is proved to skip only zeros in what it's given. test/full_size.py checks the whole path on the built program, for every kind of page, on whole and part sheets, and test/run.sh checks real holes.
- What's on the disk after a power cut, a kill or a failure, at each point of a run. A folder with a guide is complete, a sheet that has its name is whole, and a run that fails removes what it wrote and none of anyone else's files.
- That a page or a sheet which changes at any point of a run never spoils the book, within the limits [above](#during-a-run). test/replaced_page.py tries a new page that has the old one's size, time and inode, which can only be told apart on a disk that keeps the time when a file was created.
- That a run which is short of open files succeeds, or leaves none of its files (8). test/few_files.py tries that on the built program. If the whole system runs out just as the cores are starting, the run may still exit with 102, but it has written nothing by then.
- That a file which turns up in the folder is left alone, and that the lock is held to the end, so that two runs never mix their sheets. On a disk that has neither hard links nor a rename that refuses a taken name, a file that arrives at the very moment of a rename could still be replaced.

## The source
| In src/ | Job |
|-|-|
| folding, binding, book, trimming, spine_marks, layout | Where each page and mark goes, and what's left of a page |
| byte_pixels, bit_pixels, raster, slats, render | Vector transposes, reversals and shifts, and drawing sheets with them |
| guide, netpbm, measures | The text and formats that go in and out |
| main, options, page_files, output, drafts | The command and its files |
| bindery, job_rules, pixels, plain_sides | The models that the claims are about, which aren't built into the program |
| addresses, proofs/ | The words and lemmas that the proofs need on the way |
