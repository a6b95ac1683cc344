const normal = Zone { name: "Normal", size: 4_000_000, min: 16_384 }

test "each gap is the factor's share of the zone, rounded down" {
  expect normal.watermarks(100) == Watermarks { min: 16_384, low: 56_384, high: 96_384 }
  expect Zone { name: "DMA", size: 3840, min: 0 }.watermarks(10)
    == Watermarks { min: 0, low: 3, high: 6 }
}

test "a small factor leaves a quarter of min as the gap" {
  expect normal.watermarks(each(1..=10)) == Watermarks { min: 16_384, low: 20_480, high: 24_576 }
  expect normal.gap(11) == 4400
}

test "the largest zone takes the largest factor" {
  expect Zone { name: "huge", size: 1 << 40, min: 1 << 40 }.gap(3000) == 329_853_488_332
}
