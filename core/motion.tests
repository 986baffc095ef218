test "amounts are read to a millionth of a pixel" {
  motion = Motion.from_event(Event { time: 5ms, x: -0.1, y: 4.000244140625 })
  expect motion == Motion { time: 5ms, x: -100_000, y: 4_000_244 }
  expect to_pixels(motion.x) == -0.1
}

test "a line is 40 pixels" {
  expect Motion.from_event(Event { time: 0s, y: 3.0, unit: :lines }).y == 120 * pixel
}

test "an amount that can't be measured is refused" {
  amount = each(F64.nan(), F64.infinity(), -F64.infinity())
  expect Motion.from_event(Event { time: 0s, x: amount }) fails :not_finite
  expect Motion.from_event(Event { time: 0s, y: amount }) fails :not_finite
  expect Motion.from_event(Event { time: 0s, y: each(9.1e9, -1e308) }) fails :too_far
}

test "a motion goes the way of its larger amount, and a tie is vertical" {
  expect Motion { time: 0s, x: -3, y: 2 }.direction() == :left
  expect Motion { time: 0s, x: 3, y: -2 }.direction() == :right
  expect Motion { time: 0s, x: 1, y: 2 }.direction() == :down
  expect Motion { time: 0s, x: 2, y: -2 }.direction() == :up
}

test "a motion's size is how far it goes in its own direction" (motion: Motion) {
  expect motion.along(motion.direction()) == motion.size()
}
