# Folded Catalog Imposer

`impose` lays page bitmaps out on printing sheets, so that the sheets fold, nest and trim into a book. It writes an image for each side of each sheet, and a folding guide.

    stet build -o tmp/impose
    python3 demo/make_pages.py tmp/pages
    tmp/impose --dpi 100 --bleed 3mm --sheet 450x320mm --folds right,bottom \
      --blanks-after 13 --out tmp/sheets tmp/pages/*.ppm
    cat tmp/sheets/guide.txt

Without `--out`, it checks the job and prints the guide. [Here is a guide](test/expected/guide.txt).

Pages are binary Netpbm files of one size and kind, in reading order: one-bit PBM, gray PGM, RGB PPM or CMYK PAM, with up to 16 bits to a channel. Lengths end in `mm`, `in` or `px`.

| Option | Default | Meaning |
|-|-|-|
| `--sheet WxH` | | The sheets' size. |
| `--folds EDGE,...` | | For each fold, the edge that's lifted and laid on the opposite one: `left`, `right`, `top` or `bottom`. The last fold is the spine. One fold gives 4 pages to a sheet, two give 8, and so on. |
| `--out FOLDER` | | A new or empty folder. |
| `--dpi N` | 300 | The resolution of the pages, and so of the sheets. |
| `--bleed LENGTH` | 0mm | The border of each bitmap that's meant to be cut off. |
| `--margin LENGTH` | 5mm | The border of each page that may be lost to the knife or the spine. The rest is protected. |
| `--protect PAGE:WxH+X+Y` | | Protects a box too, in pixels from the top left of that page's bitmap. It can be repeated. |
| `--trim LENGTH` | 3mm | The least that's cut off the head, the foot and the fore-edge. |
| `--thickness LENGTH` | 0.1mm | The paper's thickness. A page is nudged toward the spine by this much for each layer around it. |
| `--blanks-after PAGE` | no blanks | Allows blanks after that page, to fill the last sheet. |

It exits with 1 if the layout is refused, 2 for a bad option or page, and 3 if the output can't be written.

## Speed
Each of these catalogs has about 2 GB of pages, which were already in the system's cache. The times are on four cores, and include syncing the sheets to a disk that takes about 3 GB a second. bench/catalogs.py runs them.

| Pages | On the sheet | Time | Memory |
|-|-|-|-|
| 96 A4, RGB, 300 dpi | upright or upside down | 1.05 s | 8 MB |
| 96 A5, CMYK, 300 dpi | on their sides | 0.73 s | 147 MB |
| 32 A4, one bit, 2400 dpi | upright or upside down | 0.79 s | 8 MB |
| 64 A5, one bit, 2400 dpi | on their sides | 0.87 s | 289 MB |

Each core draws one side of a sheet at a time. If the pages lie on their sides, it holds one row of them. To use less memory, set `STET_CORES` to fewer cores.

## What's proved
- No two panels are given the same place in the book, for any folds and any number of sheets. Each page has one place, and the places are in the pages' order.
- Blanks are only where they were allowed, and are fewer than a sheet's worth.
- In any layout that's accepted, all protected content is inside the part of its page that's worked out to be kept. Each of the bitmap's pixels in that part is assigned to the sheet, with no scaling and inside its own panel.
- No file can crash the parser of headers.

## What's only tested
- That real folding puts each panel in that place and upright, and that the knife keeps that part. A model of paper folds, nests and cuts the printed pixels, for every sequence of up to four folds and some longer ones, and also by reading the guide's own words.
- How the options become the protected area and the size of the nudge, and that a job which loses nothing isn't refused.
- That the vector code moves pixels just as a plain version does, however a sheet is divided into strips and slats. test/full_size.py checks that on the built program too.
- That nothing is overwritten, and that a folder with a guide is complete, when the disk fails or two runs share the folder. A sheet that has its name is whole, even after a power cut.

The pixel code's indexes are checked as it runs.

## The source
| In src/ | Job |
|-|-|
| folding, book, trimming, layout | Where each page goes, and what's left of it |
| byte_pixels, bit_pixels, raster, slats, render | Vector transposes, reversals and shifts, and drawing sheets with them |
| guide, netpbm, measures | The text and formats that go in and out |
| main, options, page_files, output, drafts | The command and its files |
