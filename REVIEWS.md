# Reviews

## 2027-01-09, at b99e060
One bug, which needs a page to be overwritten during a run. None was found in the layout, the pixels or the spine marks.

### Bug: a page that's being overwritten in place is printed half old and half new
**Input.** Once the run has checked its pages, start to overwrite a later one without truncating it, from a slow source. The edit changes the file's time.

    page() { printf 'P5 3496 4961 255\n'; head -c 17343656 /dev/zero | tr '\0' "$1"; }
    page A > photo.pgm; page B > new.pgm; page C > other.pgm
    tmp/impose --dpi 600 -s 320x450mm -f top,right --sections 8 -o o \
      $(yes other.pgm | head -63) photo.pgm &
    until [ -d o ]; do :; done
    { head -c 8000000 new.pgm; sleep 3; tail -c +8000001 new.pgm; } | dd of=photo.pgm conv=notrunc
    wait $!; echo "exit $?"
    for ink in A B; do cat o/sheet-8-* | tr -cd $ink | wc -c; done

**The right answer.** Page 64 is all A or all B, or the run fails. NOTES.md says "If a page's file is edited or replaced during a run, the sheet has one version of it, or the run fails", and excepts only an edit that keeps both the size and the time.

**What it did.** It exited with 0, with no warning, and wrote a guide. Page 64 had 9,343,673 pixels of the old picture and 7,999,983 of the new, in each of three runs. A steady writer, of 4 MB every 50 ms, gave a mixed page in 9 runs of 20. The page was never mixed when it was truncated first (60 runs), or overwritten by a single write (150 runs).

### For the owner to decide
These are as the ticket or NOTES.md has them, but could hurt a user.
- **A tall mark hides the mistakes that marks are for, with no warning.** On the demo's A5 pages with `--sections 4`, `--spine-marks 1x110mm` puts all four marks at 7.4 mm, so any order looks right. With `1x80mm`, sections 1 and 3 look alike.
- **A mark can't be seen on a page that's black at the spine,** as a photograph may be. For 16 black pages with `--sections 4 --spine-marks 1x10mm`, the sheets are the same as without marks, and the guide still says to check them.
- **A mark that the ticket allows can be refused.** `6x10mm` with the default margin exits with 1, and so does `1x10mm` with `--margin 0mm`. This is the first question in NOTES.md.
- **An edit that keeps a page's size and time gives a mixed page too,** with exit 0, if it comes while the page is being read.

### What was tried
- About 41,000 random jobs on the built program, against a separate model that folds, nests and stacks the sheets by the guide's words. They had every kind of page, up to five folds, sections, blanks, boxes, marks and all three units. Every exit code agreed, and so did every pixel of the 17,000 that were accepted.
- Odd and extreme option values, odd file names, and pages or folders that are links, pipes, devices or standard input.
- 40,000 pages, 12 folds, 10,000 sections, 20,000 boxes, and pages 4 million pixels long. The slowest took 20 s, for 20,000 files.
- Two runs for one folder, Ctrl-C, a kill, a pause of 70 s, a limit on file size, a folder that's moved or removed, a name that's taken, and a page that's removed, cut short or written again during a run.

Two things that aren't counted as bugs:
- A page that's cut short is read whole before it's refused, which took 4 GB of memory for a page of that size.
- With `STET_CORES=16` and a hard limit of 256 open files, a job of 16 pages to a side fails with exit 2, says why, and leaves no files.
