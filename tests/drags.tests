// Dragging on the touchpad in scrolling mode, once a wheel is known.

import wheelstream { Options }
import ./streams { known_wheel, paging }

test "a drag that ends on the known notch has all of its steps" {
  drag = known_wheel(120.0).vertical([5.0, 20.0, 55.0, 90.0, 120.0])
  expect drag.steps()[3..] == [0, 0, 2, 2, 3]
  expect drag.steps(paging)[3..] == [0, 0, 1, 0, 0]
}

test "a drag that passes through the notch has no steps put off" {
  drag = known_wheel(120.0).vertical([10.0, 10.0, 10.0, 10.0, 120.0, 150.0])
  expect drag.steps()[3..] == [0, 0, 0, 1, 3, 3]
  expect drag.steps(paging)[3..] == [0, 0, 0, 1, 0, 0]
}

test "a wheel that follows a drag by 45 ms or more takes a step for each notch" {
  turns =
    known_wheel(120.0).vertical([5.0, 20.0, 55.0, 90.0]).vertical([120.0; 3], each(45ms, 80ms))
  expect turns.steps()[3..] == [0, 0, 2, 2, 1, 1, 1]
}

test "once a gap has reached 45 ms, a suspected notch puts off steps until the next event" {
  slow = known_wheel(120.0).vertical([each(1.0, 10.0)]).vertical([10.0], 45ms)
  drag = slow.vertical([20.0, 10.0, 120.0, 160.0])
  expect drag.steps().last_items(2) == [1, 6]
}

test "once momentum has been labeled, a suspected notch puts off steps, even in the next gesture" {
  swipe = known_wheel(120.0).swipe(10.0)
  expect swipe.vertical([120.0]).steps().last() == 1
  expect swipe.vertical([-10.0, -30.0, -120.0]).steps().last() == -1
}

type Notch = Int where 3 <= it <= 240
type StepPixels = Int where 1 <= it <= 150
type FrameMs = Int where 0 <= it <= 44
type Notches = Int where -3 <= it <= 3
type Amount = pixels(i8) | notches(Notches)

test "until it coasts, a quick drag has the steps that it earns, whichever wheel is known" (
  notch: Notch,
  step: StepPixels,
  frames: List<(Amount, FrameMs)>,
) {
  var drag = known_wheel(F64(notch)).vertical([each(1.0, 5.0, 50.0)])
  for (amount, ms) in frames {
    y = match amount {
      :pixels(size) => F64(size)
      :notches(count) => F64(count * notch)
    }

    if y != 0.0 { drag = drag.vertical([y], ms * 1ms) }
  }

  for update in drag.updates(Options { step_size: F64(step) })[3..] {
    gesture = update.gesture else continue
    if gesture.is_momentum { break }
    if gesture.source != :smooth { continue }

    // A gesture that began with a known wheel's notch keeps that step, even if it's not earned.
    earned = (gesture.distance.abs() / F64(step)).floor()
    expect earned <= F64(gesture.steps.abs()) <= max(earned, 1.0)
  }
}
