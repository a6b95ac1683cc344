// Memory zones, and the watermarks that Linux gives them.

// A value of vm.watermark_scale_factor, in the range that the kernel accepts.
pub type Scale = Int where 1 <= it <= 3000

pub fn parse_scale(digits: [u8]) -> Scale? { Scale.of(try digits.parse_digits(10)) }

// The scale factor counts ten-thousandths of a zone.
pub const scale_unit = 10_000

// With 4 KiB pages this is 4 PiB, which is all that a 52-bit physical address can reach.
pub type Pages = Int where 0 <= it <= 1 << 40

// `min` comes from vm.min_free_kbytes, so the scale factor doesn't move it.
pub data Zone { name: Text, size: Pages, min: Pages } where size > 0 and min <= size

pub data Watermarks { min: Int, low: Int, high: Int }

// The kernel keeps at least this many pages between watermarks, however small the factor is.
pub fn Zone.gap_floor(self) -> Pages { @min / 4 }

// Returns the pages from one watermark to the next.
pub fn Zone.gap(self, scale: Scale) -> Pages { max(@gap_floor(), @size * scale / scale_unit) }

// Returns the smallest factor whose gap is at least `pages`, which may be too large to be a Scale.
pub fn Zone.first_scale_reaching(self, pages: Int) -> Int {
  require 0 <= pages <= 1 << 41
  claim result >= 1
  claim every scale: Scale { (@gap(scale) >= pages) == (scale >= result) }

  if pages <= @gap_floor() { 1 } else { (pages * scale_unit).ceil_div(@size) }
}

// This follows __setup_per_zone_wmarks in the kernel's mm/page_alloc.c.
pub fn Zone.watermarks(self, scale: Scale) -> Watermarks {
  claim 0 <= result.min <= result.low <= result.high
  claim result.min == @min
  claim result.low - result.min == max(@min / 4, @size * scale / 10_000)
  claim result.high - result.low == result.low - result.min

  gap = @gap(scale)
  Watermarks { min: @min, low: @min + gap, high: @min + 2 * gap }
}
