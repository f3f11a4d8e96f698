// Lengths, dimensions, folds, sections and boxes, as they're written on the command line.
import ./binding { SectionSize, SectionSizes }
import ./folding { Folds }
import ./geometry { Edge, Pixels, Rect }
import ./trimming { Protected, Specks, specks_per_pixel }

pub type Dpi = Int where 1 <= it, "has to be at least 1"

pub type Amount = Decimal(4)
type Unit = mm | inch | px

fn Unit.suffix(self) -> Str {
  if self is :inch { "in" } else { @name }
}

// Returns the text before the unit, and the unit.
fn split_unit(text: Str) -> (Str, Unit)? {
  for unit in Unit.all {
    if text.strip_suffix(unit.suffix()) is some(rest) { return (rest, unit) }
  }

  none
}

pub type Length { amount: Amount, unit: Unit }

pub fn millimeters(amount: Amount) -> Length { Length { amount, unit: :mm } }

fn length_of(number: Str, unit: Unit) -> Length? {
  amount = try Amount.read(number)
  if amount.units < 0 { none } else { Length { amount, unit } }
}

fn Length.number(self) -> Text { @amount.text().without_trailing_zeros() }

pub Length is Shown {
  fn text(self) -> Text { "{@number()}{@unit.suffix()}" }
}

pub Length is FromText {
  misfit = "must be a length with up to four decimals, such as 3mm, 0.125in or 36px"

  fn read(text: Str) -> Length? {
    (number, unit) = try split_unit(text)
    length_of(number, unit)
  }
}

// Whether the length is exactly this many specks. An amount counts ten-thousandths of its unit.
pub spec fn Length.is_exactly(self, specks: Int, dpi: Int) -> Bool {
  match @unit {
    :px => specks * 10_000 == @amount.units * specks_per_pixel
    :inch => specks * 10_000 == @amount.units * specks_per_pixel * dpi
    :mm => specks * 10_000 * 254 == @amount.units * specks_per_pixel * dpi * 10
  }
}

// The result is exact. It's none if the length is too great.
pub fn Length.specks(self, dpi: Dpi) -> Specks? {
  claim if result is some(specks) { @is_exactly(specks, dpi) }

  // An amount counts ten-thousandths, and an inch is 25.4 mm.
  scale = match @unit {
    :px => specks_per_pixel / 10_000
    :inch => try dpi.checked_mul(specks_per_pixel / 10_000)
    :mm => try dpi.checked_mul(specks_per_pixel / 254_000)
  }

  Specks.of(try @amount.units.checked_mul(scale))
}

pub fn Length.pixels(self, dpi: Dpi) -> Pixels? { trimming.nearest_pixels(try @specks(dpi)) }

// The size of a sheet or of a spine mark.
pub data Dimensions { width: Length, height: Length }

pub Dimensions is Shown {
  fn text(self) -> Text { "{@width.number()}x{@height}" }
}

pub Dimensions is FromText {
  misfit = "must be a width and a height, such as 450x320mm, 19x13in or 5400x3600px"

  fn read(text: Str) -> Dimensions? {
    (numbers, unit) = try split_unit(text)
    (width, height) = numbers.cut('x')
    Dimensions { width: try length_of(width, unit), height: try length_of(try height, unit) }
  }
}

pub data FoldList { folds: Folds }

pub FoldList is Shown {
  fn text(self) -> Text { @folds.map(edge => edge.name).join(",") }
}

pub FoldList is FromText {
  misfit = "must be 1 to 12 of left, right, top and bottom, with commas between them"

  fn read(text: Str) -> FoldList? {
    var edges = List<Edge>()
    for name in text.split(',') { edges.push(try Edge.from_name(name)) }
    FoldList { folds: try Folds.of(edges) }
  }
}

pub data SectionList { sizes: SectionSizes }

pub SectionList is Shown {
  fn text(self) -> Text { @sizes.map(size => "{size}").join(",") }
}

pub SectionList is FromText {
  misfit = "must be positive multiples of 4 with commas between them, such as 16 or 8,32"

  fn read(text: Str) -> SectionList? {
    var sizes = List<SectionSize>()
    for digits in text.split(',') { sizes.push(try section_size(digits)) }
    SectionList { sizes: try SectionSizes.of(sizes) }
  }
}

// No size is too large. All that are past 2^56 mean the rest of the book, so they're read as that,
// and only their last two digits can say whether they're multiples of 4.
fn section_size(digits: Str) -> SectionSize? {
  if (try digits.last_bytes(2).parse_digits(10)) % 4 != 0 { return none }
  SectionSize.of(try digits.parse_size_clamped())
}

// A box in pixels, from the top left of a page's bitmap. Its page is written counting from 1.
pub data PageBox { protected: Protected }

pub PageBox is Shown {
  fn text(self) -> Text {
    Protected { page, area } = @protected
    "{page + 1}:{area.width()}x{area.height()}+{area.left}+{area.top}"
  }
}

pub PageBox is FromText {
  misfit = "must be PAGE:WIDTHxHEIGHT+LEFT+TOP in pixels, such as 7:600x400+40+90"

  fn read(text: Str) -> PageBox? {
    (number, some(box)) = text.cut(':') else return none
    [size, x, y] = box.split('+').list() else return none
    (w, some(h)) = size.cut('x') else return none
    (left, top, width, height) =
      (try pixels_in(x), try pixels_in(y), try pixels_in(w), try pixels_in(h))
    if width == 0 or height == 0 { return none }

    area = Rect { left, top, right: left + width, bottom: top + height }
    PageBox { protected: Protected { page: (try number.parse_digits(10)) - 1, area } }
  }
}

fn pixels_in(digits: Str) -> Pixels? { Pixels.of(try digits.parse_digits(10)) }
