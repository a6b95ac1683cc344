test "headroom follows the watermark that held it up" {
  expect Demand { headroom: 30.0, burst: 0.0, gap: 100.0 }.headroom_under(F64(300)) == 230.0
  expect Demand { headroom: 148.5, burst: 0.0, gap: 99.0 }.headroom_under(F64(299))
    == 299.0 + 299.0 * 0.8 / 2.0
  spare = Demand { headroom: 1e5, burst: 0.0, gap: 100.0 }.headroom_under(F64(300))
  expect (spare - 1e5).abs() <= 10.0
}

test "headroom under the recorded gap is what was recorded" {
  demand = Demand {
    headroom: each(-5.0, 0.0, 64.0, 96.0, 128.0, 999.0),
    burst: 0.0,
    gap: each(0.0, 64.0),
  }

  expect demand.headroom_under(demand.gap) == demand.headroom
}
