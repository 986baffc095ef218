import ./streams { fade, flick, stream }

test "a new swipe counts at any point of the fade" {
  last = each(45.0, 30.0, 10.0, 3.0, 0.5)
  swipes = stream().swipe(last).swipe(last).swipe()
  expect swipes.causes() == [:pause, :push, :push]
  expect swipes.pages() == [1, 1, 1]
}

test "a push counts even if it's at full speed at once" {
  expect stream().swipe(20.0).vertical(fade(61.0)).pages() == [1, 1]
}

test "a gentle push counts, though the momentum that it stopped was faster" {
  expect stream().swipe(50.0).wait(60ms).vertical([4.0, 17.0, 22.0, 20.0, 9.0]).pages() == [1, 1]
}

test "quick swipes are told apart on a touchpad that has no momentum" {
  expect stream().vertical(flick).wait(90ms).vertical(flick).pages() == [1, 1]
}

test "a swipe across the fade takes the other axis, even at the same pace" {
  crossed = stream().swipe(20.0).horizontal([19.0, 21.0, 22.0])
  expect crossed.causes() == [:pause, :turn]
  expect crossed.gestures()[1].direction == :right and crossed.pages() == [1, 1]
}

test "a swipe against the fade is a reversal" {
  expect stream().swipe().vertical([-3.0, -4.0, -15.0, -31.0]).causes() == [:pause, :reversal]
}

test "one odd event in a tail isn't a push" {
  expect stream().swipe(30.0).vertical([each(1.0, 9.0, 58.0, 200.0)]).vertical(fade(28.0)).pages()
    == [1]
}

test "merged frames aren't a push" {
  expect stream().swipe(30.0).vertical([83.0, 71.0, 61.0], 48ms).vertical(fade(18.0)).pages() == [1]
}

test "a burst of late events isn't a push" {
  late = stream().swipe(30.0).wait(96ms).vertical(fade(29.0, 22.0), 0ms)
  expect late.vertical(fade(21.0)).pages() == [1]
}

test "momentum that's faster than the lifting fingers isn't a push" {
  expect stream().vertical(flick).vertical([50.0, 31.0, 14.0]).vertical(fade(85.0)).pages() == [1]
}

test "the start of a push doesn't complete the page of the nudge before it" {
  nudge = stream().vertical([3.0, 8.0, 6.0, 5.0, 4.0, 3.0, 2.0, 1.0, 1.0, 1.0])
  expect nudge.vertical([12.0, 31.0, 50.0]).pages() == [0, 1]
}

test "fingers that waver and then lift haven't faded" {
  drag = stream().vertical([9.0, 28.0, 28.0, 25.0, 25.0, 10.0, 9.0])
  expect drag.vertical(fade(22.0)).pages() == [1]
}

test "rounding at the end of a tail isn't a push" {
  expect stream().swipe().vertical([3.0, 3.0], 28ms).vertical([1.0; 50]).pages() == [1]
}

test "merged first frames aren't a peak to fade from" {
  start = stream().vertical([127.0, 60.0, 89.0, 79.0, 78.0, 29.0, 43.0])
  expect start.vertical(fade(87.0)).pages() == [1]
}

test "at 30 events a second, one late frame as the fingers lift isn't a landing" {
  lift = stream().vertical([65.0, 181.0, 164.0], 33ms).vertical([47.0], 41ms)
  expect lift.vertical(fade(220.0), 33ms).pages() == [1]
}

test "unsteady fingers that start at speed haven't faded, though their slowest frames fall" {
  fingers = [134.0, 140.0, 135.0, 112.0, 109.0, 106.0, 103.0, 145.0, 97.0, 90.0, 87.0]
  expect stream().vertical(fingers).vertical(fade(177.0)).pages() == [1]
}

test "a quick landing counts on a fast touchpad, before a slow tail has visibly faded" {
  coasting = stream().vertical([2.0, 9.0, 25.0, 39.2, 39.1, 39.0, 38.9], 4ms)
  expect coasting.vertical([0.1], 34ms).vertical([1.0, 3.0, 8.0, 15.0, 24.0], 4ms).pages() == [1, 1]
}
