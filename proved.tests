// A law is true of anything that it leaves out, so these show what it doesn't leave out.

import ./tests/streams { Stream, flick, paging, stream }

// Whether the swipe law promises one page for these sizes, after those events.
fn is_plain_swipe(before: Stream, sizes: [F64], gap: Duration = 16ms) -> Bool {
  var interpreter = Interpreter.new(paging)
  for event in before.events { _ = interpreter.push(event) }
  events = before.wait(2s).vertical(sizes, gap).events[before.events.size..]
  var swipe = begin_swipe(edit interpreter, events[0]) else return false
  for event in events[1..] {
    next = Motion.from_event(event)
    if not swipe.fits(next, interpreter.pause) { return false }
    device = interpreter.device
    _ = interpreter.push(event)
    swipe = swipe.after(next, device, interpreter.device)
  }

  not swipe.has_imitated_wheel
}

test "the swipe law covers tails that repeat a notch, and swipes that start at speed" {
  before = each(stream(), stream().vertical([each(40.0, 120.0); 3], 80ms))
  slow_tail = List.filled_by(600, n => (130.0 * F64.powi(0.997, n)).round())
  start = each(flick[..], [65.0, 100.0][..], [137.0][..])
  expect is_plain_swipe(before, start + slow_tail, each(4ms, 33ms))
}

test "it leaves out what a wheel would send" {
  expect not is_plain_swipe(stream(), [100.0; 3])
  expect not is_plain_swipe(stream(), [15.0; 3], 80ms)
  expect not is_plain_swipe(stream().vertical([120.0; 3], 80ms), flick + [120.0; 3])
}

test "the push law covers a fading tail and a landing, but not fingers that are speeding up" {
  (events, is_covered) = each(
    (stream().swipe(30.0).events, true),
    (stream().vertical(flick).vertical([4.0], 60ms).events, true),
    (stream().vertical(flick).events, false),
  )

  var interpreter = Interpreter.new(paging)
  for event in events[..events.size - 2] { _ = interpreter.push(event) }
  first = carry_on(edit interpreter, events[events.size - 2]) else panic("one gesture")
  expect (slow_down(edit interpreter, first, events[events.size - 1]) is not none) == is_covered
}
