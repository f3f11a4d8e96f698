# Reviews

## 2027-01-09, at b99e060
One bug, which needs a page to be overwritten during a run. None was found in the layout, the pixels or the spine marks.

### Bug: a page that's being overwritten in place is printed half old and half new
**Input.** Once the run has checked its pages, start to overwrite a later one without truncating it, from a slow source. The edit changes the file's time.

    page() { printf 'P5 3496 4961 255\n'; head -c 17343656 /dev/zero | tr '\0' "$1"; }
    page A > photo.pgm; page B > new.pgm; page C > other.pgm
    tmp/impose --dpi 600 -s 320x450mm -f top,right --sections 8 -o o \
      $(yes other.pgm | head -63) photo.pgm &
    until [ -d o ]; do :; done
    { head -c 8000000 new.pgm; sleep 3; tail -c +8000001 new.pgm; } | dd of=photo.pgm conv=notrunc
    wait $!; echo "exit $?"
    for ink in A B; do cat o/sheet-8-* | tr -cd $ink | wc -c; done

**The right answer.** Page 64 is all A or all B, or the run fails. NOTES.md says "If a page's file is edited or replaced during a run, the sheet has one version of it, or the run fails", and excepts only an edit that keeps both the size and the time.

**What it did.** It exited with 0, with no warning, and wrote a guide. Page 64 had 9,343,673 pixels of the old picture and 7,999,983 of the new, in each of three runs. A steady writer, of 4 MB every 50 ms, gave a mixed page in 9 runs of 20. The page was never mixed when it was truncated first (60 runs), or overwritten by a single write (150 runs).

### For the owner to decide
These are as the ticket or NOTES.md has them, but could hurt a user.
- **A tall mark hides the mistakes that marks are for, with no warning.** On the demo's A5 pages with `--sections 4`, `--spine-marks 1x110mm` puts all four marks at 7.4 mm, so any order looks right. With `1x80mm`, sections 1 and 3 look alike.
- **A mark can't be seen on a page that's black at the spine,** as a photograph may be. For 16 black pages with `--sections 4 --spine-marks 1x10mm`, the sheets are the same as without marks, and the guide still says to check them.
- **A mark that the ticket allows can be refused.** `6x10mm` with the default margin exits with 1, and so does `1x10mm` with `--margin 0mm`. This is the first question in NOTES.md.
- **An edit that keeps a page's size and time gives a mixed page too,** with exit 0, if it comes while the page is being read.

### What was tried
- About 41,000 random jobs on the built program, against a separate model that folds, nests and stacks the sheets by the guide's words. They had every kind of page, up to five folds, sections, blanks, boxes, marks and all three units. Every exit code agreed, and so did every pixel of the 17,000 that were accepted.
- Odd and extreme option values, odd file names, and pages or folders that are links, pipes, devices or standard input.
- 40,000 pages, 12 folds, 10,000 sections, 20,000 boxes, and pages 4 million pixels long. The slowest took 20 s, for 20,000 files.
- Two runs for one folder, Ctrl-C, a kill, a pause of 70 s, a limit on file size, a folder that's moved or removed, a name that's taken, and a page that's removed, cut short or written again during a run.

Two things that aren't counted as bugs:
- A page that's cut short is read whole before it's refused, which took 4 GB of memory for a page of that size.
- With `STET_CORES=16` and a hard limit of 256 open files, a job of 16 pages to a side fails with exit 2, says why, and leaves no files.

## 2027-01-09, a second review, at e07389b
Two small bugs, and neither gives a wrong sheet. The code hasn't changed since the review above, so its bug is still open.

### Bug: running out of open files can crash a run and leave its files behind
**Input.** Many cores, and a low hard limit on open files. A low soft limit does no harm.

    { printf 'P5 300 400 255\n'; head -c 120000 /dev/zero; } > page.pgm
    (ulimit -n 256; STET_CORES=64 tmp/impose -s 1400x1000px -f left,top,left \
      --sections 16 -o o $(yes page.pgm | head -1024)); echo "exit $?"; ls o

**The right answer.** It succeeds, or exits with 2 or 3 and leaves the folder empty. README.md gives no other code for a failure, and NOTES.md says "A run that fails removes the files that it wrote".

**What it did.** In 6 runs of 40, it exited with 102 and "stopped: Memory: the event loop's file descriptor couldn't be created". It left 42 to 66 files, and the next run was refused because the folder wasn't empty. The other 34 failed cleanly. For a quicker repeat, `ulimit -n 12` and `STET_CORES=2`, with `-s 700x500px -f left` and 8 of those pages, crashed in 37 runs of 40. With four cores and a limit of 256, it never failed.

### Bug: a refusal says that more is lost than was protected
**Input.** The demo's pages, and a box 2 pixels wide that's wholly in the margin which is cut off.

    tmp/impose --dpi 100 --bleed 3mm -s 450x297mm -f right,bottom --blanks-after 13 \
      --protect 1:2x10+593+400 tmp/pages/*.ppm

**The right answer.** It's refused, for losing 2 px, since that's all of the box. A message that gave 11 px as how far the box has to move would be true too.

**What it did.** It's refused, but says "page 1 would lose 2.8 mm (11 px) of protected content at the fore-edge". For `1:10x10+5000+400`, which isn't on the bitmap at all, it says that 1124.2 mm would be lost, from a page that's 154 mm wide.

### For the owner to decide
- **Renumbering the pages during a run can print one twice and leave another out,** with exit 0 and a guide. In a job of 64 pages, the first and last files swapped names once sheet 2 was written. In each of three runs, the first picture was on both pages, and the last on neither. NOTES.md allows it, since each page is one version of its file, though the last file was replaced after the run had checked it.
- **A finished sheet that's taken from the folder during a run isn't missed.** After `rm o/sheet-1-back.pgm`, the run exits with 0 and writes a guide. So rule 6 doesn't hold for a folder that a print queue takes files from.
- **An option that's given twice keeps only its last value, with no warning,** except for `--protect`, which adds up. So `-f right -f bottom` is a job of one fold.
- **If the folder can't be synced, a failed run stops clearing up after one file,** though the rest could be removed. It says that some output is left, and there's no guide. This was only seen with an injected error.

### What was tried
- About 8,800 random jobs against a new model of folding, with up to 12 folds, and from under 1 MB to 400 MB of pages. They had sizes at the edges of vectors, very thin pages, nearly empty pages, odd largest values, part sheets and marks, on 1 to 9 cores. The plain build, a release and a build with `--no-avx512` each took a share. Every exit code and every byte of the sheets agreed.
- Pages of 2 to 5 GB and sheets of up to 10 GB, upright and on their sides. Each dot was in its place, with no other ink.
- Headers with comments, CRLF, repeated or missing PAM fields, and pixels that look like header text, and headers that end around 4 KB and 64 KB. A PAM file with a space or a CR after `ENDHDR` is refused.
- 1,440 runs with errors injected by strace into the system calls that open, read, write, sync, rename and lock files, and limits of 4 to 45 open files. No run exited with 0 and a wrong sheet, or left a guide without its sheets.
- The program's own sheets as its pages, an output folder inside another, and a page's link that's changed during a run.
