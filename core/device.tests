import ./motion { Event, to_pixels }

// Plays amounts that follow a pause, and returns the source after each.
fn Device.play(edit self, amounts: [F64], gap: Duration = 80ms) -> List<Source> {
  var sources = List<Source>()
  for at, y in amounts {
    next = Motion.from_event(Event { time: 0s, y })
    context: Context = if at == 0 { :at_rest } else { :moving }
    @weigh(Evidence { size: next.size(), is_straight: true, gap, context })
    sources.push(@source)
  }

  sources
}

fn notch_of(amounts: [F64], gap: Duration = 80ms) -> F64? {
  var device = Device {}
  _ = device.play(amounts, gap)
  to_pixels(try device.notch)
}

test "the third equal amount shows a wheel" {
  size = each(3.0, 4.000244, 15.0, 40.0, 53.0, 100.0, 111.111115, 120.0)
  var device = Device {}
  expect device.play([size, size, size]) == [:unknown, :unknown, :wheel]
  expect notch_of([size, size, size]) == size
}

test "notches that are far apart count too" {
  var device = Device {}
  expect device.play([15.0]) + device.play([-15.0]) + device.play([15.0])
    == [:unknown, :unknown, :wheel]
}

test "the notch is found among merged and rounded amounts" {
  expect notch_of([120.0, 240.0, 120.0, 360.0, 120.0], 8ms) == 120.0
  expect notch_of([240.0, 120.0, 120.0, 120.0]) == 120.0
  expect notch_of([240.0, 360.0, 360.0, 120.0]) == 120.0
  expect notch_of([53.0, 54.0, 53.0, 107.0, 53.0]) == 53.0
  expect notch_of([54.0, 53.0, 53.0, 54.0, 53.0]) == 53.0
}

test "what a touchpad sends isn't a wheel" {
  expect notch_of([each(1.0, 2.0); 20]) is none
  expect notch_of([each(3.0, 10.0, 40.0, 80.0); 20], 16ms) is none
  expect notch_of([each(4.0, 20.0); 20], 33ms) is none
  expect notch_of([20.0, 40.0, 60.0, 60.0, 60.0, 40.0, 20.0, 20.0], 16ms) is none
  expect notch_of([7.0, 45.0, 120.0, 120.0, 120.0, 120.0]) is none
  expect notch_of([100.0, 99.7, 99.4, 99.1]) is none
}

test "a wheel doesn't move on both axes at once" {
  var device = Device {}
  _ = device.play([120.0; 3])
  device.observe(Motion { time: 0s, x: pixel, y: 120 * pixel }, 1s, :pause)
  expect device.source == :smooth
}

test "a large notch is remembered through a swipe, and isn't seen in it" {
  var device = Device {}
  _ = device.play([120.0; 3])
  expect not device.play([5.0, 60.0, 120.0, 240.0, 120.0, 120.0, 60.0], 16ms).has(:wheel)
  expect device.play([120.0]) == [:wheel]
}

test "a tiny notch isn't seen in the start of a swipe, and is then forgotten" {
  var device = Device {}
  expect device.play([3.0, 3.0, 3.0, 9.0]).last() == :wheel
  expect not device.play([6.0, 12.0, 30.0], 16ms).has(:wheel)
  expect device.notch is none
}

test "another notch size replaces the first" {
  expect notch_of([120.0, 120.0, 120.0, 100.0, 100.0, 100.0]) == 100.0
  expect notch_of([240.0, 240.0, 240.0, 120.0, 120.0, 120.0]) == 120.0
}

test "a multiple only becomes the notch after three gestures of nothing else" {
  var device = Device {}
  _ = device.play([100.0, 100.0, 100.0, 200.0, 200.0, 200.0, 200.0])
  for _ in 0..2 { _ = device.play([200.0; 4]) }
  expect device.notch == 100 * pixel
  _ = device.play([200.0])
  expect device.notch == 200 * pixel
}
