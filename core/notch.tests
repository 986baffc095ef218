test "one notch may be off by a pixel, unless it's under 30 pixels" {
  off = each(-pixel, pixel)
  expect is_same_notch(30 * pixel + off, 30 * pixel)
  expect not is_same_notch(30 * pixel + off + off.sign(), 30 * pixel)
  expect not is_same_notch(29 * pixel + off.sign(), 29 * pixel)
}

test "whole notches may be off by a pixel each up to four, and a spinning wheel's by more" {
  notch = 53 * pixel
  expect is_whole_notches(8 * notch + 4 * pixel, notch)
  expect not is_whole_notches(8 * notch + 5 * pixel, notch)
  expect is_spun_notches(8 * notch + 8 * pixel, notch)
  expect not is_spun_notches(8 * notch + 9 * pixel, notch)
}

test "whole notches under 30 pixels may only be off by float error" {
  notch = 4_000_244
  expect is_whole_notches(3 * notch + 1, notch) and not is_spun_notches(3 * notch + 1, notch)
  expect not is_whole_notches(3 * notch + pixel, notch)
}
