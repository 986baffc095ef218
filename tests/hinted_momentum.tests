// Events that the system says are momentum.

import wheelstream { Event, Hint }
import ./streams { Stream, fade, finger_hints, flick, known_wheel, paging, stream }

// A swipe whose momentum begins after this silence.
fn stalled_swipe(hint: Hint?, silence: Duration) -> Stream {
  lifted = stream().hinted(hint, [5.0, 20.0, 55.0, 90.0])
  lifted.momentum([30.0], silence).momentum([28.0, 60.0, 90.0, 20.0])
}

fn Stream.sideways_momentum(take self, x: F64) -> Stream {
  @send(Event { time: @now + 16ms, x, hint: :momentum })
}

test "hinted momentum carries its swipe on after lost frames, at any size" {
  swipe = stalled_swipe(each(finger_hints), each(16ms, 400ms, 1s))
  expect swipe.steps(paging) == [0, 0, 1, 0, 0, 0, 0, 0, 0]
  [gesture] = swipe.gestures(paging) else panic("one gesture")
  expect gesture.distance == 398.0 and gesture.momentum_distance == 228.0
  expect gesture.source == :smooth and gesture.is_momentum
}

test "hinted momentum after a pause is a gesture of its own, which scrolls but turns no page" {
  swipe = stalled_swipe(each(finger_hints), each(1001ms, 1500ms))
  expect swipe.causes() == [:pause, :pause] and swipe.pages() == [1, 0]
  tail = swipe.gestures()[1]
  expect tail.steps == 5 and tail.distance == 228.0 and tail.momentum_distance == 228.0
}

test "hinted momentum can complete its swipe's page, after a stall or with a surge" {
  nudge = stream().hinted(each(finger_hints), [5.0, 20.0])
  expect nudge.momentum([15.0], 900ms).pages() == [1]
  expect nudge.vertical([0.0]).momentum([2.0, 2.0, 30.0]).steps(paging).last() == 1
  expect nudge.hinted(nudge.events[0].hint, [-4.0]).momentum([19.0], 400ms).pages() == [1]
}

test "a silence after movement that had come to rest is no stall, with or without a tick" {
  rested = stream().touchpad([5.0, 20.0, 1.0])
  expect rested.momentum([50.0], 201ms).pages() == [0, 0]
  expect rested.wait(185ms).vertical([0.0]).momentum([50.0], 0ms).pages() == [0, 0]
}

test "fingers that follow hinted momentum are a push, whose gesture begins past the dead zone" {
  swipes = stream()
    .touchpad([5.0, 20.0])
    .momentum([30.0, 28.0])
    .hinted(each(finger_hints), [2.0, 10.0, 20.0, 20.0])
  expect swipes.steps(paging) == [0, 0, 1, 0, 0, 0, 0, 1]
  updates = swipes.updates(paging)
  expect updates[4].ended?.distance == 83.0 and updates[4].gesture is none
  [_, second] = swipes.gestures(paging) else panic("two gestures")
  expect second.start == swipes.events[5].time and second.cause == :push and second.distance == 52.0
}

test "a hinted wheel that's turned during the fade keeps its count, and the fade turns no page" {
  fading = stream().touchpad([20.0, 50.0]).momentum([45.0])
  mixed = fading.wheel([60]).momentum([44.0]).wheel([60]).momentum([43.0])
  expect mixed.steps(paging) == [0, 1, 0, 0, 0, 1, 0]
  expect mixed.causes() == [:pause, :new_device, :new_device, :new_device, :new_device]
}

test "a known wheel with no hint is back at once during the fade, and isn't a push" {
  mixed = known_wheel(120.0).touchpad(flick).momentum([70.0]).vertical([120.0]).momentum([66.0])
  expect mixed.pages() == [3, 1, 1, 0]
  expect mixed.causes()[2..] == [:new_device, :new_device]
}

test "hinted momentum is never a notch, and takes the steps that were put off for one" {
  coasting =
    known_wheel(120.0).vertical([5.0, 35.0]).vertical([120.0], 80ms).momentum([120.0; 3], 80ms)
  expect coasting.steps()[3..] == [0, 1, 1, 5, 3, 3] and coasting.pages() == [3, 1]
  expect stream().vertical([100.0]).momentum([100.0; 3]).notch_size() is none
}

test "hinted momentum is never a push, even after a tremor has ended its gesture" {
  resumed = stream().touchpad(flick).momentum([70.0]).touchpad([1.0]).momentum([66.0])
  expect resumed.causes() == [:pause, :new_device] and resumed.pages() == [1, 0]
  expect stream().swipe(10.0).momentum([100.0, 200.0, 300.0]).pages() == [1]
}

test "a swipe doesn't finish the page of a nudge that has coasted" {
  nudge = stream().touchpad([10.0, 20.0]).momentum([8.0])
  expect nudge.touchpad(flick).pages() == [0, 1]
}

test "only hinted momentum makes a change of hint a push" {
  expect stream().swipe(10.0).touchpad(flick).causes() == [:pause, :new_device]
}

test "hinted momentum that reverses or turns ends the gesture, and turns no page" {
  lifted = stream().touchpad(flick)
  expect lifted.momentum(fade(70.0).map(y => -y)).causes() == [:pause, :reversal]
  expect lifted.momentum([-70.0], 400ms).causes() == [:pause, :pause]
  expect stream().touchpad([5.0]).sideways_momentum(70.0).causes() == [:pause, :turn]

  wild = lifted.momentum([70.0, -70.0]).sideways_momentum(70.0).momentum([70.0])
  expect wild.causes() == [:pause, :reversal, :turn, :turn] and wild.pages() == [1, 0, 0, 0]
}

test "momentum that sets off across a locked axis carries on a swipe that may have curved" {
  curved = stream().touchpad(flick).sideways_momentum(70.0).sideways_momentum(66.0)
  expect curved.pages() == [1]
}

test "hinted momentum stays labeled as momentum while its pace holds" {
  updates = stream().touchpad(flick).momentum([30.0; 40]).updates()
  expect updates[flick.size..].all(update => update.gesture?.is_momentum == true)
}

test "a tremor is no gesture for hinted momentum to carry on" {
  [gesture] =
    stream().touchpad([2.0]).momentum([1.0, 60.0]).gestures(paging) else panic("one gesture")
  expect gesture.distance == 61.0 and gesture.steps == 0
}
