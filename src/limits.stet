// The operator's limits, and the scale factors that they allow.
import ./zones { Scale, Zone }

// A share of a zone's size.
pub type Fraction = Decimal(6) where 0 <= it <= 1

pub const units_in_whole = 1_000_000

pub data Limits { min_scale: Scale, max_scale: Scale, min_gap: Fraction, max_gap: Fraction }

// Both ends are included.
pub data ScaleRange { first: Scale, last: Scale } where first <= last

pub fn ScaleRange.has(self, scale: Int) -> Bool { @first <= scale <= @last }

spec fn Limits.allows_gap(self, size: Int, gap: Int) -> Bool {
  @min_gap.units * size <= gap * 1_000_000 <= @max_gap.units * size
}

// What the operator asked for, in terms of the watermarks themselves.
pub spec fn Limits.allows(self, zones: [Zone], scale: Scale) -> Bool {
  @min_scale <= scale <= @max_scale and every zone in zones {
    marks = zone.watermarks(scale)
    @allows_gap(zone.size, marks.low - marks.min)
      and @allows_gap(zone.size, marks.high - marks.low)
      and marks.high <= zone.size
  }
}

pub fn Limits.narrowest_gap(self, zone: Zone) -> Int {
  (@min_gap.units * zone.size).ceil_div(units_in_whole)
}

// Whatever the bound is, both gaps have to fit between min and the top of the zone.
pub fn Limits.widest_gap(self, zone: Zone) -> Int {
  min(@max_gap.units * zone.size / units_in_whole, (zone.size - zone.min) / 2)
}

// Returns the factors that keep every zone within the limits. A gap never shrinks as the factor
// grows, so those are one unbroken range.
pub fn Limits.allowed_scales(self, zones: [Zone]) -> ScaleRange? {
  claim every scale: Scale {
    @allows(zones, scale) == (result is some(range) and range.has(scale))
  }

  var first: Int = @min_scale, last: Int = @max_scale
  for at, zone in zones {
    // The range is exactly what the zones so far allow.
    invariant every scale: Scale { @allows(zones[..at], scale) == (first <= scale <= last) }

    first = max(first, zone.first_scale_reaching(@narrowest_gap(zone)))
    last = min(last, zone.first_scale_reaching(@widest_gap(zone) + 1) - 1)
  }

  if first <= last { ScaleRange { first, last } } else { none }
}
