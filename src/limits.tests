const normal = Zone { name: "Normal", size: 4_000_000, min: 16_384 }
const dma = Zone { name: "DMA", size: 3840, min: 0 }
const open = Limits { min_scale: 1, max_scale: 3000, min_gap: 0, max_gap: 1 }

fn between(first: Scale, last: Scale) -> ScaleRange { ScaleRange { first, last } }

test "the range of factors is kept" {
  expect open.allowed_scales([normal]) == between(1, 3000)
  expect Limits { ..open, min_scale: 7, max_scale: 7 }.allowed_scales([normal]) == between(7, 7)
}

test "a gap may be exactly on a bound" {
  limits = Limits { ..open, min_gap: 0.002, max_gap: 0.05 }
  expect limits.allowed_scales([normal]) == between(20, 500)
}

test "a small zone's rounding moves both ends" {
  limits = Limits { ..open, min_gap: 0.002, max_gap: 0.05 }
  expect limits.allowed_scales([dma]) == between(21, 502)
  expect limits.allowed_scales([normal, dma]) == between(21, 500)
}

test "the kernel's floor on the gap counts toward both bounds" {
  expect Limits { ..open, min_gap: 0.001 }.allowed_scales([normal]) == between(1, 3000)
  expect Limits { ..open, max_gap: 0.001 }.allowed_scales([normal]) is none
}

test "high never passes the top of the zone" {
  expect open.allowed_scales([Zone { name: "a", size: 10_000, min: 6000 }]) == between(1, 2000)
  expect open.allowed_scales([Zone { name: "a", size: 10_000, min: 10_000 }]) is none
}

test "limits that contradict each other allow nothing" {
  expect Limits { ..open, min_scale: 9, max_scale: 8 }.allowed_scales([normal]) is none
  expect Limits { ..open, min_gap: 0.2, max_gap: 0.1 }.allowed_scales([normal]) is none
  expect Limits { ..open, max_scale: 99, min_gap: 0.01 }.allowed_scales([normal]) is none
}
