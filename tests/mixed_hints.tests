// Streams in which the hint changes.

import wheelstream { Event }
import ./streams { fade, flick, known_wheel, stream }

test "a change to or from no hint ends the gesture, and discards its fraction" {
  mixed = stream().vertical([10.0, 20.0]).touchpad([10.0, 20.0]).vertical([10.0, 20.0])
  expect mixed.causes() == [:pause, :new_device, :new_device]
  expect mixed.pages() == [0, 0, 0]
}

test "a change of hint and of direction is a reversal or a turn, even after a tremor" {
  drag = stream().touchpad([10.0, 20.0])
  expect drag.vertical([-1.0, -2.0]).causes() == [:pause, :reversal]
  expect drag.horizontal([1.0, 2.0]).causes() == [:pause, :turn]
  expect drag.vertical([-2.0, 9.0]).causes() == [:pause, :new_device]
  expect drag.vertical([1.0]).touchpad([-5.0]).causes() == [:pause, :reversal]
}

test "a real pause is the next gesture's cause, before a change of hint or after it" {
  swipe = stream().touchpad(flick)
  expect swipe.vertical([900.0], 200ms).causes() == [:pause, :new_device]
  expect swipe.vertical([900.0], 201ms).causes() == [:pause, :pause]
  expect swipe.vertical([1.0]).vertical([9.0], 201ms).causes() == [:pause, :pause]
}

test "a finish after a change of hint makes the next gesture's cause a pause" {
  var interpreter = stream().touchpad(flick).vertical([1.0]).play().interpreter
  expect interpreter.finish() is none
  expect interpreter.push(Event { time: 0s, y: 9.0 }).gesture?.cause == :pause
}

test "a change of hint drops a tremor, and isn't a cause if it ended no gesture" {
  [gesture] = stream().vertical([2.0]).touchpad([2.0, 5.0]).gestures() else panic("one gesture")
  expect gesture.distance == 7.0 and gesture.cause == :pause
}

test "an empty event's hint changes nothing" {
  expect stream().touchpad([20.0]).vertical([0.0]).touchpad([20.0]).pages() == [1]
  expect stream().vertical([19.0]).touchpad([0.0]).vertical([21.0]).pages() == [1]
}

test "an empty hinted event doesn't take the steps that an event with no hint put off" {
  suspected =
    known_wheel(127.0).horizontal(flick).horizontal(fade(70.0, 1.0)).vertical([7743.0], 0ms)
  [before, after] = suspected.touchpad([0.0], 0ms).updates().last_items(2) else panic("two updates")
  expect before.steps == 61 and after.steps == 0 and after.gesture == before.gesture
}
