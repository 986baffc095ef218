// Changing the mode and step size of a running interpreter.

import wheelstream { Event, Gesture, Hint, Interpreter, Mode, Options }
import ./streams { fade, flick, paging }

// An interpreter, the time of its latest event, and the gestures that it has ended.
type Viewer { scroll: Interpreter, now: Duration = 0s, ended: List<Gesture> = [] }

fn Viewer.new(options: Options = Options {}) -> Viewer {
  Viewer { scroll: Interpreter.new(options) }
}

// Sends vertical amounts, and returns the steps that each took.
fn Viewer.send(edit self, amounts: [F64], gap: Duration = 16ms, hint: Hint? = none) -> List<Int> {
  var steps = List<Int>()
  for y in amounts {
    @now += gap
    update = @scroll.push(Event { time: @now, y, hint })
    if update.ended is some(gesture) { @ended.push(gesture) }
    steps.push(update.steps)
  }

  steps
}

// The distance and steps of each gesture so far.
fn Viewer.totals(self) -> List<(F64, Int)> {
  var gestures = copy @ended
  if @scroll.gesture() is some(gesture) { gestures.push(gesture) }
  gestures.map(gesture => (gesture.distance, gesture.steps))
}

test "a new step size counts the gesture afresh" {
  (step_size, steps, total) = each((10.0, [3, 4, 5], 13), (100.0, [0, 0, 1], 2))
  var viewer = Viewer()
  expect viewer.send([10.0, 20.0, 30.0]) == [0, 0, 1]
  viewer.scroll.change_settings(:scrolling, step_size)
  expect viewer.send([35.0, 41.0, 46.0]) == steps
  expect viewer.totals() == [(182.0, total)]
}

test "a swipe that has turned its page can go on to scroll" {
  var viewer = Viewer(paging)
  expect viewer.send([10.0, 20.0, 30.0, 60.0]) == [0, 0, 1, 0]
  viewer.scroll.change_settings(:scrolling, 40.0)
  expect viewer.send([70.0, 75.0]) == [1, 2]
  expect viewer.totals() == [(265.0, 4)]
}

test "a page is turned at the first step size after the change" {
  var viewer = Viewer(each(Options {}, paging))
  expect viewer.send([5.0, 10.0, 20.0]) == [0, 0, 0]
  viewer.scroll.change_settings(:paging, 60.0)
  expect viewer.send([25.0, 30.0, 35.0, 45.0]) == [0, 0, 1, 0]
  expect viewer.totals() == [(170.0, 1)]
}

test "a gesture that begins after a change simply uses the new settings" {
  var viewer = Viewer()
  expect viewer.send([10.0, 20.0, 30.0]) == [0, 0, 1]
  viewer.scroll.change_settings(:paging, 100.0)
  expect viewer.send([-50.0, -65.0, -90.0]) == [0, -1, 0]
  expect viewer.totals() == [(60.0, 1), (-205.0, -1)]
  expect viewer.scroll.gesture()?.cause == :reversal
}

test "a change that's refused changes nothing, and nor does one to the same settings" {
  var viewer = Viewer()
  expect viewer.send([10.0, 20.0]) == [0, 0]
  for step_size in [0.0, -1.0, 1e-9, 1e10, F64.nan(), F64.infinity()] {
    expect viewer.scroll.change_settings(:paging, step_size) fails :step_size
  }

  viewer.scroll.change_settings(:scrolling, each(40.0, 40.0000001))
  expect viewer.send([25.0, 30.0]) == [1, 1]
}

test "a known notch stays known through a change of settings" {
  var viewer = Viewer(paging)
  expect viewer.send([4.0; 3], 80ms) == [0, 0, 3]
  viewer.scroll.change_settings(:scrolling, 100.0)
  expect viewer.scroll.notch_size() == 4.0
  expect viewer.send([4.0], 2s) == [1]
}

test "notches from before a change get their steps when the wheel is recognized" {
  var viewer = Viewer(paging)
  expect viewer.send([4.0; 2], 80ms) == [0, 0]
  viewer.scroll.change_settings(:scrolling, 100.0)
  expect viewer.send([4.0], 80ms) == [3]
}

test "a known wheel that has cut into a drag gets the steps for its notches from before a change" {
  var viewer = Viewer(paging)
  _ = viewer.send([120.0; 3], 80ms)
  expect viewer.send([5.0], 2s) + viewer.send([20.0, 55.0, 90.0]) == [0, 0, 1, 0]
  expect viewer.send([120.0; 2], 80ms) == [0, 0]
  viewer.scroll.change_settings(each(Mode.all), 10.0)
  expect viewer.send([120.0; 2], 80ms) == [3, 1]
}

test "after a change, a hinted wheel has its counts, and an older event is still refused" {
  var viewer = Viewer(paging)
  expect viewer.send([60.0], hint: :wheel(60)) == [0]
  viewer.scroll.change_settings(:scrolling, 10.0)
  older = Event { time: viewer.now - 1ms, y: 60.0, hint: :wheel(60) }
  expect viewer.scroll.push(older) fails :out_of_order
  expect viewer.send([60.0], hint: :wheel(60)) == [1]
  expect viewer.totals() == [(120.0, 1)]
}

test "a change of settings leaves the pause as it was set" {
  var viewer = Viewer(Options { pause: 2s })
  _ = viewer.send([38.0, 1.0])
  viewer.scroll.change_settings(:paging, 10.0)
  expect viewer.send([5.0], 2s) + viewer.send([5.0], 2001ms) == [0, 0]
  expect viewer.totals() == [(44.0, 0), (5.0, 0)]
}

test "a change of settings drops the steps that a drag has put off" {
  var viewer = Viewer()
  _ = viewer.send([120.0; 3], 80ms)
  _ = viewer.send([10.0], 2s) + viewer.send([10.0], 45ms)
  expect viewer.send([20.0, 10.0, 120.0]) == [1, 0, 1]
  viewer.scroll.change_settings(:scrolling, 50.0)
  expect viewer.send([160.0]) == [3]
}

test "a swipe that has turned its page turns no other, even by way of scrolling" {
  (fingers, tail): (Hint?, Hint?) = each((none, none), (:touchpad, :momentum))
  var viewer = Viewer(paging)
  expect viewer.send(flick, hint: fingers).sum() == 1
  if each(false, true) {
    viewer.scroll.change_settings(:scrolling, 40.0)
    expect viewer.send([70.0], hint: tail) == [1]
  }

  viewer.scroll.change_settings(:paging, 60.0)
  expect viewer.send(fade(66.0), hint: tail).sum() == 0
  expect viewer.send(flick, hint: fingers).sum() == 1
}

test "a swipe whose page was taken for a notch turns no other after a change" {
  var viewer = Viewer(paging)
  _ = viewer.send([40.0; 3], 80ms)
  expect viewer.send([40.0], 2s) == [1]
  viewer.scroll.change_settings(:paging, 60.0)
  expect viewer.send([58.0, 71.0] + fade(70.0)).sum() == 0
}

test "a swipe that has only scrolled still turns its page after a change to paging" {
  var viewer = Viewer()
  expect viewer.send(flick).sum() == 4
  viewer.scroll.change_settings(:paging, 100.0)
  steps = viewer.send(fade(70.0))
  expect steps[..2] == [0, 1] and steps.sum() == 1
}

test "a gesture that hinted momentum began turns no page after a change to paging" {
  var viewer = Viewer()
  expect viewer.send([70.0], hint: :momentum) == [1]
  viewer.scroll.change_settings(:paging, 40.0)
  expect viewer.send(fade(66.0), hint: :momentum).sum() == 0
}

test "a tremor from before a change is in the gesture's distance, but earns no steps" {
  (before, after, distance, steps) = each(
    ([2.0][..], [2.0][..], 4.0, 2),
    ([-2.0, 4.0][..], [1.0][..], 5.0, 1),
    ([2.0][..], [-1.0, 3.0][..], 4.0, 3),
    ([2.0][..], [-2.0, -3.0][..], -5.0, -5),
    ([2.0, -2.0][..], [-3.0][..], -5.0, -3),
  )

  var viewer = Viewer()
  _ = viewer.send(before)
  viewer.scroll.change_settings(:scrolling, 1.0)
  _ = viewer.send(after)
  expect viewer.totals() == [(distance, steps)]
}

test "a tremor from before a change earns no steps, even if it's what decides the axis" {
  var viewer = Viewer()
  _ = viewer.send([1.0])
  viewer.scroll.change_settings(:scrolling, 1.0)
  update = viewer.scroll.push(Event { time: viewer.now, x: 5.0, y: 4.0 })
  expect update.gesture?.direction == :down and update.distance == 5.0 and update.steps == 4
}

test "a slip from before a change earns no steps, once it turns out to be a reversal" {
  (after, distance, steps) = each(
    ([-2.0][..], -8.0, -2),
    ([-1.0, -1.0][..], -8.0, -2),
    ([4.0, -7.0][..], -9.0, -7),
    ([6.0, -5.0, -4.0][..], -9.0, -9),
  )

  var viewer = Viewer()
  _ = viewer.send([10.0, 20.0, -6.0])
  viewer.scroll.change_settings(:scrolling, 1.0)
  _ = viewer.send(after)
  expect viewer.totals() == [(30.0, 0), (distance, steps)]
}

test "a stall at a change is waited for by the smaller step size, and turns no second page" {
  (before, after) = each((10.0, 40.0), (40.0, 10.0))
  var viewer = Viewer(Options { mode: :paging, step_size: before })
  expect viewer.send(flick + fade(70.0, 1.4)).sum() == 1
  viewer.scroll.change_settings(:paging, after)
  expect viewer.scroll.tick(viewer.now + 250ms) is none
  expect (viewer.send([14.0], 250ms) + viewer.send([1.0; 6])).sum() == 0
  expect viewer.totals().size == 1

  // From the next event on, only the new step size counts.
  expect (viewer.scroll.tick(viewer.now + 250ms) is none) == (after == 10.0)
}
