test "a lane rounds as the plain version does, at each width and around each edge" {
  scale = each(-1140, -1090, -30, 950, 1000) + each(0..60)
  for width in 0..64 {
    for low in 0..=width {
      significand = (u64(1) << width) | (u64(1) << low)
      for near in [significand, significand - 1, significand | 1] {
        expect round(near, scale) == double.round_magnitude(near, scale)
      }
    }
  }
}

test "packing needs no rounding" {
  expect pack(13, -2) == F64(3.25).bits()
  expect pack(0, 7) == 0
  expect pack(1, -1022) == F64.smallest_normal().bits()
}
