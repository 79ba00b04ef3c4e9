// Which part of the endless cloth a piece shows. A block of whole repeats is centered in it, as
// large as fits, and the cloth carries on around the block to the edges.
import ./geometry { Point, point, tenths }
import ./yardage { Repeats, Window }

pub type Side = Int where 1 <= it <= 20_000

// `suffix` follows a length, both on the command line and in SVG.
pub table Unit | suffix: Str {
  pixels       | ""
  millimeters  | "mm"
}

pub data Dimensions { width: Side, height: Side, unit: Unit = :pixels }

pub const usual_size = Dimensions { width: 1200, height: 800 }

pub Dimensions is Shown {
  fn text(self) -> Text { "{@width}x{@height}{@unit.suffix}" }
}

pub Dimensions is FromText {
  misfit = "must be WxH or WxHmm, in whole numbers from 1 to 20000"

  fn read(text: Str) -> Dimensions? {
    unit: Unit = if text.ends_with("mm") { :millimeters } else { :pixels }
    (width, height) = text.trim_suffix("mm").cut('x')
    Dimensions { width: try side(width), height: try side(try height), unit }
  }
}

fn side(digits: Str) -> Side? { Side.of(try digits.parse_digits(10)) }

// A repeat is three to two, so this is twice the width of the largest block that fits.
fn Dimensions.fit(self) -> Int { min(2 * @width, 3 * @height) }

fn Dimensions.is_too_long(self, repeats: Repeats) -> Bool {
  max(2 * @width, 3 * @height) * repeats > yardage.max_repeats * @fit()
}

pub type Layout { pub readonly size: Dimensions, pub readonly repeats: Repeats }
  where not size.is_too_long(repeats)

// Returns none if the piece would be too many repeats across or down.
pub fn Layout.of(size: Dimensions, repeats: Repeats) -> Layout? {
  // A piece that's wider than its block is `repeats` down, and 2W / 3H times as many across.
  claim (result is not none)
    == (2 * size.width * repeats <= 16 * 3 * size.height
      and 3 * size.height * repeats <= 16 * 2 * size.width)
  claim if result is some(layout) { layout.size == size and layout.repeats == repeats }

  if size.is_too_long(repeats) { none } else { Layout { size, repeats } }
}

// How much cloth lies along a side, times `fit`, which keeps it a whole number.
fn Layout.scaled(self, length: Side) -> Int { 2 * yardage.width * @repeats * length }

// The piece's width and height on the cloth, in tenths. They needn't be whole.
pub fn Layout.extent(self) -> Point {
  (width, height) = (@scaled(@size.width), @scaled(@size.height))
  point(F64(width * tenths), F64(height * tenths)) / F64(@size.fit())
}

// The cloth beside and above the block, in tenths.
pub fn Layout.margin(self) -> Point {
  (@extent() - point(F64(yardage.width), F64(yardage.height)) * F64(@repeats * tenths)) / 2
}

// The cloth that the piece shows, rounded outward.
pub fn Layout.window(self) -> Window {
  claim never panics

  // It holds the whole block, in its middle, and the block reaches two of its edges.
  claim result.left <= 0 and result.left + result.right == 1800 * @repeats
  claim result.top <= 0 and result.top + result.bottom == 1200 * @repeats
  claim result.left == 0 or result.top == 0

  // It's as wide as a piece of the block's height, and as high as a piece of the block's width.
  claim (result.right - result.left) * @size.height >= 1200 * @repeats * @size.width
  claim (result.bottom - result.top) * @size.width >= 1800 * @repeats * @size.height

  (width, height, fit) = (@repeats * yardage.width, @repeats * yardage.height, @size.fit())
  beside = (@scaled(@size.width) - width * fit).ceil_div(2 * fit)
  above = (@scaled(@size.height) - height * fit).ceil_div(2 * fit)
  Window { left: -beside, right: width + beside, top: -above, bottom: height + above }
}
