// In this plot a second is 100 pixels and a decibel is 10, and 0 dB is 120 pixels down.
fn distance_from(x: F64, y: F64) -> Text {
  curve = [
    Point { time: 1000, level: 0 },
    Point { time: 1001, level: -12_000 },
    Point { time: 3000, level: -12_000 },
    Point { time: 3900, level: 0 },
    Point { time: 5010, level: 0 },
    Point { time: 5011, level: -12_000 },
  ]
  (shown, scale) = (Span { start: 0, end: 5000 }, Scale { floor: -24_000 })
  distance_to_outline(curve, shown, scale, 500.0, 360.0, Spot { x, y }).to_fixed(1)
}

test "the distance to an outline is to its nearest line or corner" {
  expect distance_from(50.0, 113.0) == "7.0" and distance_from(94.0, 144.0) == "6.0"
  expect distance_from(345.0 + 4.0, 180.0 + 3.0) == "5.0"
  expect distance_from(103.0, 116.0) == "5.0" and distance_from(100.0, 20.0) == "100.0"
}

test "a fade that's just out of view doesn't count" { expect distance_from(500.0, 180.0) == "60.0" }
