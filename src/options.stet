// The command line, and the job that it asks for.
import cli
import ./geometry { Extent, Pixels }
import ./layout { Job }
import ./measures { Dimensions, Dpi, FoldList, Length, PageBox, SectionList, millimeters }
import ./trimming { Design, specks_per_pixel }

// Lays page bitmaps out on sheets that fold, nest and trim into a book. Lengths end in mm, in or
// px.
pub data Options {
  pages: PageFiles,  // binary PBM, PGM, PPM or PAM files of one size, in reading order
  sheet: Dimensions,  // the sheets' size, such as 450x320mm
  folds: FoldList,  // the edge to lift for each fold, such as right,top,left
  out: cli.File?,  // a new or empty folder for the sheets; without it, the guide is just printed
  dpi: Dpi = 300,  // the resolution of the pages and the sheets
  bleed: Length = millimeters(0),  // the border of each bitmap that's meant to be cut off
  // the border of each page that may be lost; the rest is protected
  margin: Length = millimeters(5),
  protect: List<PageBox>,  // protect a box too, in pixels from the top left of a page's bitmap
  trim: Length = millimeters(3),  // the least that's cut off the head, foot and fore-edge
  thickness: Length = millimeters(0.1),  // the thickness of the paper
  blanks_after: Int?,  // allow blanks after this page, to fill the last sheet
  // sew the book from sections of these sizes, such as 8,32; the last one repeats
  sections: SectionList?,
  spine_marks: Dimensions?,  // print a black bar on each section's spine, such as 1x10mm
}

pub Options is cli.Cli {
  pages as "PAGE",
  sheet as "-s --sheet WxH",
  folds as "-f --folds EDGE,...",
  out as "-o --out FOLDER",
  bleed as "--bleed LENGTH",
  margin as "--margin LENGTH",
  protect as "--protect PAGE:WxH+X+Y",
  trim as "--trim LENGTH",
  thickness as "--thickness LENGTH",
  blanks_after as "--blanks-after PAGE",
  sections as "--sections PAGES,...",
  spine_marks as "--spine-marks WxH"
}

pub type PageFiles = List<cli.File> where it.size > 0

pub type TooLong { pub readonly option: Text }

// `bitmap` is the size of the pages' files.
pub fn Options.job(self, bitmap: Extent) -> Job {
  // Each length is its own option's, and no box is left out.
  claim if succeeds {
    @is_nearest(result.sheet.width, @sheet.width)
      and @is_nearest(result.sheet.height, @sheet.height)
      and @is_nearest(result.design.bleed, @bleed)
      and @is_nearest(result.design.margin, @margin)
      and @is_nearest(result.trim, @trim)
      and @thickness.is_exactly(result.thickness, @dpi)
  }

  claim if succeeds { result.design.boxes == @protect.map(box => box.protected) }

  // There are only marks on request, and they have the size that was asked for.
  claim if succeeds {
    match @spine_marks {
      some(asked) => result.mark_size is some(size)
        and @is_nearest(size.width, asked.width)
        and @is_nearest(size.height, asked.height)
      none => result.mark_size is none
    }
  }

  // The folds, sections and pages are the ones that were given, and blanks are only allowed on
  // request.
  claim if succeeds {
    result.folds == @folds.folds
      and result.sections == @sections?.sizes
      and result.page_count == @pages.size
      and result.design.bitmap == bitmap
      and result.blanks_after == @blanks_after
  }

  Job {
    sheet: @extent(@sheet, "--sheet"),
    folds: @folds.folds,
    page_count: @pages.size,
    blanks_after: @blanks_after,
    sections: @sections?.sizes,
    design: Design {
      bitmap,
      bleed: @pixels(@bleed, "--bleed"),
      margin: @pixels(@margin, "--margin"),
      boxes: @protect.map(box => box.protected),
    },
    trim: @pixels(@trim, "--trim"),
    thickness: @thickness.specks(@dpi) else fail TooLong { option: "--thickness" },
    mark_size: if @spine_marks is some(size) { @extent(size, "--spine-marks") } else { none },
  }
}

spec fn Options.is_nearest(self, pixels: Int, length: Length) -> Bool {
  length.specks(@dpi) is some(specks)
    and 2 * (pixels * specks_per_pixel - specks).abs() <= specks_per_pixel
}

fn Options.pixels(self, length: Length, option: Str) -> Pixels {
  length.pixels(@dpi) else fail TooLong { option }
}

fn Options.extent(self, size: Dimensions, option: Str) -> Extent {
  Extent { width: @pixels(size.width, option), height: @pixels(size.height, option) }
}
