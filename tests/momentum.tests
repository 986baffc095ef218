import ./streams { fade, flick, paging, stream }

test "a swipe and its tail are one gesture, which turns one page and keeps all of its distance" {
  swipe = stream().swipe()
  expect swipe.pages() == [1]
  expect swipe.gestures()[0].distance == swipe.events.sum(event => event.y)
}

test "a tail is labeled as momentum from its eighth frame to its end" {
  labels = stream().swipe().updates().map(update => update.gesture?.is_momentum == true)
  expect not labels[..flick.size].has(true)
  expect not labels[flick.size + 7..].has(false)
}

test "the momentum distance is the sum of the updates that were labeled so" {
  swipe = stream().swipe()
  coasted = swipe.updates().filter(update => update.gesture?.is_momentum == true)
  expect swipe.gestures()[0].momentum_distance == coasted.sum(update => update.distance)
}

test "an upward swipe's momentum distance is negative" {
  tail = [70.0, 66.0, 63.0, 60.0, 57.0, 54.0, 51.0, 49.0, 46.0, 44.0]
  swipe = stream().vertical((flick[..] + tail).map(size => -size))
  [gesture] = swipe.gestures() else panic("one gesture")
  expect gesture.distance == -756.0 and gesture.momentum_distance == -139.0
  expect swipe.updates().map(update => update.gesture?.is_momentum == true)
    == List.filled(13, false) + [true; 3]
}

test "a gentle tail is momentum too" {
  expect stream().vertical([1.0, 2.0]).vertical(fade(3.4)).gestures()[0].is_momentum
}

test "an uneven drag isn't momentum" {
  var drag = stream()
  for _ in 0..9 {
    drag = drag.vertical([9.0, 12.0, 10.0, 11.0, 8.0, 13.0, 12.0, 9.0])
  }

  expect drag.gestures().map(gesture => gesture.momentum_distance) == [0.0]
}

test "a drag that slows and then holds its pace stops being momentum" {
  slowing = stream().swipe(10.0)
  expect slowing.gestures()[0].is_momentum
  expect not slowing.vertical([10.0; 30]).gestures()[0].is_momentum
}

test "the momentum label comes off once the pace has held for 300 ms" {
  tail = [70.0, 67.0, 63.0, 60.0, 57.0, 54.0, 51.0, 49.0, 46.0, 44.0]
  held = stream().vertical(flick).vertical(tail).vertical([44.0; 20])
  labels = held.updates(paging).map(update => update.gesture?.is_momentum == true)
  expect labels.last_items(20) == List.filled(19, true) + [false]
  expect held.gestures(paging).map(gesture => (gesture.distance, gesture.steps)) == [(1637.0, 1)]
}
