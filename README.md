# Folded Catalog Imposer

`impose` is a command for people who print and bind their own catalog. A book is printed on large sheets, with several pages on each side, and the sheets are then folded, put inside one another and trimmed. For that to give a book, each page has to be in the right place on the right sheet, and the right way up.

You give `impose` an image of each page, the size of your paper and the folds that you'll make. It writes an image for each side of each sheet, and a guide that says how to print, fold and trim them. If the book would lose anything that matters from a page, it refuses the job and says why.

## Making a catalog
You need `stet` to build the program, and Python 3 to draw the 14 sample pages. Run these commands from the top of the project:

    stet build -o tmp/impose
    python3 demo/make_pages.py tmp/pages
    tmp/impose --dpi 100 --bleed 3mm --sheet 450x320mm --folds right,bottom \
      --blanks-after 13 --out tmp/sheets tmp/pages/*.ppm

Each sheet is folded twice, first from the right and then from the bottom, so it holds 8 pages. Two blank pages go after page 13 to fill the second sheet. The pages have a *bleed* of 3 mm, which is a border that's meant to be cut off. The command prints:

    14 pages and 2 blanks, on 2 sheets.
    The book is 148.1 mm (583 px) wide and 210.1 mm (827 px) high.

The folder tmp/sheets now has four images, from sheet-1-front.ppm to sheet-2-back.ppm, and guide.txt, which you follow to make the book. [Here is the guide of a similar job](test/expected/guide.txt). If you leave out `--out`, the command only checks the job and prints the guide.

## How the book is made
Each fold halves the sheet, so there are no folds in thirds. The last fold is the *spine*, which is on the left of the book. Once the book is folded, a knife trims its other three edges: the *head* at the top, the *foot* at the bottom, and the *fore-edge* opposite the spine.

The folded sheets are *nested*, which means that each is put inside the one before. A group of nested sheets is a *section*, and the whole book is one section unless you [ask for more](#a-sewn-catalog).

The paper around an inner page pushes it out from the spine, so the knife would take more from it than from the cover. To make up for that, each page is *nudged*, or moved toward the spine, by the thickness of the paper around it. An inner page then loses a thin strip in the spine instead.

A page may lose its *margin*, which is a border just inside its bleed. The rest of the page is *protected*, and so is any box that you name with `--protect`. The command doesn't look at the pixels to guess what matters.

## Pages and options
The pages are binary Netpbm files of one size and kind, and you list them in reading order. They can be one-bit PBM, gray PGM, RGB PPM or CMYK PAM, with up to 16 bits to a channel. The sheets are of the same kind, so no color is converted.

Lengths end in `mm`, `in` or `px`. An option that's repeated keeps its last value, except `--protect`, whose boxes add up.

| Option | Default | Meaning |
|-|-|-|
| `--sheet WxH` | required | The sheets' size. |
| `--folds EDGE,...` | required | For each fold, the edge that's lifted and laid on the opposite one: `left`, `right`, `top` or `bottom`. One fold gives 4 pages to a sheet, two give 8, and so on. |
| `--out FOLDER` | only print the guide | A new or empty folder for the sheets and the guide. |
| `--dpi N` | 300 | The resolution of the pages, and so of the sheets. |
| `--bleed LENGTH` | 0mm | The border of each bitmap that's meant to be cut off. |
| `--margin LENGTH` | 5mm | The border of each page that may be lost to the knife or the spine. |
| `--protect PAGE:WxH+X+Y` | no boxes | Protects a box too, in pixels from the top left of that page's bitmap. The box has to be wholly on the bitmap. |
| `--trim LENGTH` | 3mm | The least that's cut off the head, the foot and the fore-edge. |
| `--thickness LENGTH` | 0.1mm | The paper's thickness. A page is nudged by this much for each layer around it. |
| `--blanks-after PAGE` | no blanks | Allows blanks after that page, to fill the last sheet. |
| `--sections PAGES,...` | one section of whole sheets | Sews the book from sections of these sizes, in multiples of 4 pages. The last size repeats. |
| `--spine-marks WxH` | no marks | Prints a black bar on each section's spine, a step lower each time. It reaches W from the fold each way, and is H high. |

The command exits with 1 if the layout is refused, 2 for a bad option or page, and 3 if the output can't be written.

If a page would lose protected content, the refusal says how many protected columns or rows are past an edge. If there's a gap between the edge and the first of them, it also says how far they reach:

    page 1 would lose 0.5 mm (2 px) of protected content at the fore-edge, reaching 2.8 mm (11 px) too far, in a book of …

## A sewn catalog
In one thick section, the middle pages lose much of their margin to the spine. So a thick book is made of several thin sections, which are stacked and sewn together. With `--sections`, a page is nudged only by the paper around it in its own section, and the book is filled only to a multiple of 4 pages. This command sews the sample pages as a section of 4 and one of 12:

    tmp/impose --dpi 100 --bleed 3mm --sheet 450x320mm --folds right,bottom \
      --sections 4,12 --blanks-after 13 --out tmp/sewn tmp/pages/*.ppm

The sizes count from the front and include blanks. The book has to reach each section that's listed, and the one in which it ends takes only what's left. What doesn't fill a whole sheet goes on a *part sheet*, which is a half, a quarter and so on, and is nested outside the larger ones. Here sheets 1 and 2 are halves, and the guide has these lines among its steps:

    14 pages and 2 blanks, on 3 sheets, in 2 sections.
      Cut the paper for sheet 1 to 225.0 mm (886 px) wide and 320.0 mm (1260 px) high.
      Cut the paper for sheet 2 to 225.0 mm (886 px) wide and 320.0 mm (1260 px) high.
      For sheet 1, skip the first fold.
      For sheet 2, skip the first fold.
      Section 1 is sheet 1. On top: page 1
      Section 2 is sheets 2 to 3. On top: page 5

[Here is the whole guide of another sewn book](test/expected/two_sections.txt). At 16 pages to a sheet, `--sections 32` makes 100 pages into three sections of two sheets and a last one of a quarter sheet, with no blanks.

### Spine marks
*Spine marks* show whether the sections are in order before you sew them. Add `--spine-marks 1x10mm` to the command above, with another folder for `--out`, and each section gets a black bar on the outside of its fold. The bars step down from the trimmed head, and start there again before one would pass the foot. So a section that's missing, doubled or out of order breaks the stairs. The guide says where to look:

    Check the black marks on the spine. Each starts this far from the top edge, before trimming.
      Section 1: 7.4 mm (29 px)
      Section 2: 17.3 mm (68 px)

A book of one section gets no mark. A size that's under a pixel, or larger than the trimmed book, is a bad option. A mark is printed over its section's first and last pages, so the layout is refused if it would cover protected content. Keep W within `--margin`, and any `--protect` boxes clear of it.

There's no warning if marks repeat in height, as tall ones soon do, or if one falls on a page that's black there. Either can hide a section that's out of place.

## During a run
**Leave the pages alone.** They're all checked before any sheet is begun, and each is printed as it was then. If one is edited, replaced or swapped before it's been read, the run exits with 2 and names it. The run can't see an edit that keeps a file's size and time, or one that's paused for the whole run. A new file that has the old one's size, time and inode (its number on the disk) can only be told apart on a disk that keeps the time when a file was created.

**Leave the folder alone until guide.txt is there.** If a sheet is missing, replaced or edited by the time the last one is finished, the run exits with 3 and names it. It can't see an edit that keeps the sheet's size and time, or one to a `.part` file that it's still writing. A file of yours that turns up in the folder is left alone. But on a disk that has neither hard links nor a rename that refuses a taken name, one that arrives at the very moment of a rename could be replaced.

**A run that's short of open files uses fewer cores.** If there aren't enough for one, it exits with 2 or 3 and says why. If the whole system runs out just as the cores are starting, the run may exit with 102 instead, but it has written nothing by then.

**A run that fails leaves no guide.** It removes the files that it wrote, apart from any that you've edited or replaced. If the folder can't be synced, which means forced out to the disk, clearing up may stop early. The run then says that some output is left.

## Speed
Each of these catalogs has about 2 GB of pages, which were already in the system's cache. The times are on four cores, and include syncing the sheets to a disk that takes about 3 GB a second. bench/catalogs.py runs them, and they take about as long with `--sections` and `--spine-marks`.

| Pages | On the sheet | Time | Memory |
|-|-|-|-|
| 96 A4, RGB, 300 dpi | upright or upside down | 1.05 s | 8 MB |
| 96 A5, CMYK, 300 dpi | on their sides | 0.73 s | 147 MB |
| 32 A4, one bit, 2400 dpi | upright or upside down | 0.79 s | 8 MB |
| 64 A5, one bit, 2400 dpi | on their sides | 0.87 s | 289 MB |

Each core draws one side of a sheet at a time. If the pages lie on their sides, it holds one row of them. To use less memory, set `STET_CORES` to fewer cores.

## What's proved
Stet's prover has shown that what follows is true of every job, unless the run crashes. The proofs cover working out the layout, drawing the sheets in memory, and the order of the calls that save them. The guide's words, and that the finished files hold what was drawn, are [only tested](#whats-only-tested). The numbers are those of the rules in [NOTES.md](NOTES.md).

**The book reads in order (rules 1 and 2).**
- Folding, nesting and stacking the sheets gives each page once, upright and in order, for any folds, sections and part sheets. The proof uses the model of paper in src/bindery.stet.
- Each section is an unbroken run of the book, of the size that you asked for unless the book ends first, and no sheet belongs to two. Without `--sections`, there's one section of whole sheets.
- A section has as many whole sheets as it can fill, and at most one part sheet of each size, with the smaller outside. A part sheet has the size that halving gives.
- Blanks are only where you allowed them. There are fewer than a sheet's worth, or fewer than 4 with `--sections`.

**Each page is in its place (rule 5).**
- Each page is nudged by the paper around it in its own section, to the nearest pixel, and no page spills onto its neighbor. Pages are laid out by creases that are within half a pixel of the real ones.
- One set of cuts trims all pages at the same place, on whole and part sheets alike, and the book is small enough to leave room for `--trim`.

**Your pixels are unchanged, apart from spine marks (rules 3 and 7).**
- For every kind of page, the fast vector code draws just what the plain version in src/plain_sides.stet does. Outside the marks, each pixel is the page's pixel that belongs there, unchanged, or else bare paper.
- If you ask for marks and there's more than one section, each section's first and last pages have its mark, and no other page has one. A size that doesn't fit the book is refused.
- A mark is solid black, starts at the fold, has the size that you asked for, and steps down from the trimmed head as described above. Drawing it changes no other pixel, and the knife takes no part of it. If it's at most half as high as the book, neighboring marks never overlap in height.

**Protected content is kept, to the nearest pixel (rule 4).**
- A job that's otherwise valid is accepted just when nothing protected is cut off, lost in the spine or under a mark, as src/job_rules.stet defines those.
- Each protected pixel is then drawn between the spine and the knife, and clear of any mark. Real creases and nudges aren't whole pixels, so real paper may lose part of a pixel at the very edge, but never all of it.
- A page that's said to lose content does, and the amount is the number of one protected area's own columns or rows that are past the named edge. No refusal, for an edge or for a mark, gives more than a protected area of that page has.
- A job with a box that's off the bitmap is never accepted, or said to lose content at an edge.

**Files are saved in a safe order (rule 6).**
- The program makes no call that replaces a file. It writes in one folder, and only after it has locked that and found it empty.
- A file is synced before it gets its name, and the guide is begun only after the work on the sheets has ended without a failure.
- The guide gets its name only if, once it was begun, each sheet on the run's list still had the size, time and inode that were noted for it.
- Reading a page fails if it gives fewer bytes than were asked for, or if it no longer has its noted size, time and inode once they're read.
- The writer leaves holes in a file to save space, but it skips only zeros in what it's given.

**Options aren't mixed up, and no header causes a crash.**
- Once the options' text has been read, the job's lengths, folds, sections, marks and blanks each come from their own option, and no `--protect` box is left out.
- No file can crash the code that reads a page's header. Placing a page and clearing around it can't crash, once their arguments have passed the checks below.

## What's checked as it runs
Some things aren't proved, but are checked each time, so that a slip would stop the run.
- Each call of `raster.place` and `raster.clear_around` checks that a part of a page and its place fit their bitmaps, and that the buffers have the right sizes. A mark is drawn by `raster.place` too.
- The indexes into the buffers for drawing and writing are checked, and so is overflow in the layout's arithmetic.

## What's only tested
**The guide.** Tests check that its words give the layout's sizes, folds, sections, cuts and marks, by following them with a second model of paper that folds, nests, stacks and cuts the printed pixels. That model is also used without the guide, for every sequence of up to four folds and some longer ones, and for generated jobs with boxes, sections and small trims.

**Two details of the layout.** It's only tested that the head and the foot each get their share of the room for `--trim`, and that asking for marks moves no page. test/full_size.py runs the built program with marks and without, for every kind of page, and checks that nothing else differs.

**Options and messages.** Reading the options' text is only tested, as are their defaults and the wording and amounts in messages. So is which edge a refusal names, and how far it says that the area reaches.

**The way from your files to the sheets' files.** The proofs take from the code what a header says, and how many bytes a pixel and a row take. Tests check those, that the rows come from the right place in the right page, and that every side gets a file with its name, its header and all its rows, marks included. test/full_size.py checks the whole way on the built program, for every kind of page, on whole and part sheets, and test/run.sh checks real holes.

**What can go wrong during a run.** These are tested within the limits given [above](#during-a-run).
- After a power cut, a kill or a failure at any point, a folder with a guide is complete, and a sheet that has its name is whole. A run that fails removes what it wrote, and none of anyone else's files.
- A page or a sheet that changes at any point never spoils the book. That relies on every sheet being on the run's list, and on each file's details being noted at the right moment, and neither of those is proved. test/replaced_page.py tries a new page that has the old one's size, time and inode.
- A file that turns up in the folder is left alone, and the lock is held to the end, so two runs never mix their sheets.
- A run that's short of open files succeeds, or leaves none of its files (rule 8). test/few_files.py tries that on the built program.

## The source
To check a change, run `stet prove --thorough` and then `stet test --thorough --scripts`. Most modules have their tests beside them, in a .tests file, and the scripts in test/ run the built program.

| In src/ | Job |
|-|-|
| folding, binding, book, trimming, spine_marks, layout, geometry | Where each page and mark goes, and what's left of a page |
| byte_pixels, bit_pixels, raster, slats, buffers, render | Vector transposes, reversals and shifts, and drawing sheets with them |
| guide, netpbm, measures | The text and formats that go in and out |
| main, options, page_files, output, drafts, open_files | The command and its files |
| bindery, job_rules, pixels, plain_sides | The models that the claims are about, which aren't built into the program |
| addresses, proofs/ | The theorems about a layout, and the words and lemmas that the proofs need on the way |
| paper.tests, pictures.tests | The tests' own models of paper and of bitmaps |
| main.tests, end_to_end/ | Tests of the whole command on a simulated machine: its messages, its finished books, disk faults and meddling during a run |
