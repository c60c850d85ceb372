test "the kiln reaches a target that's near, and holds it" {
  expect temperature_after(600, 601, 30s) == 601
  expect temperature_after(600, 599.5, 30s) == 599.5
  expect temperature_after(1220, 1220, 2m) == 1220
}

test "it heats and cools no faster than it can" {
  expect temperature_after(20, 1000, 1m) == 26.985
  expect temperature_after(1220, 20, 1m) == 1215.01
}

test "with the elements off it cools toward the room" {
  expect temperature_after(1220, none, 4h) == 461.455
  expect temperature_after(1220, none, 9999h) == 20
}

test "an order lapses after two minutes, and the elements go off" (
  start: Celsius,
  target: Celsius,
  later: Span,
) {
  at_lapse = temperature_after(start, target, 2m)
  expect temperature_after(start, target, 2m + later) == temperature_after(at_lapse, none, later)
}

test "a target that's no higher than the kiln never warms it" (
  start: Celsius,
  target: Celsius,
  time: Span,
) {
  expect temperature_after(start, min(start, target), time) <= max(start, room)
}
