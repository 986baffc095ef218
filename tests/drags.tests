// Dragging on the touchpad in scrolling mode, once a wheel is known.

import ./streams { Stream, paging, stream }

fn known_wheel(notch: F64) -> Stream { stream().vertical([notch; 3], 80ms).wait(2s) }

test "a drag that ends on the known notch has all of its steps" {
  drag = known_wheel(120.0).vertical([5.0, 20.0, 55.0, 90.0, 120.0])
  expect drag.steps()[3..] == [0, 0, 2, 2, 3]
  expect drag.steps(paging)[3..] == [0, 0, 1, 0, 0]
}

test "a drag that passes through the notch has no steps put off" {
  drag = known_wheel(120.0).vertical([10.0, 10.0, 10.0, 10.0, 120.0, 150.0])
  expect drag.steps()[3..] == [0, 0, 0, 1, 3, 3]
  expect drag.steps(paging)[3..] == [0, 0, 0, 1, 0, 0]
}

test "a wheel that follows a drag by 45 ms or more takes a step for each notch" {
  turns =
    known_wheel(120.0).vertical([5.0, 20.0, 55.0, 90.0]).vertical([120.0; 3], each(45ms, 80ms))
  expect turns.steps()[3..] == [0, 0, 2, 2, 1, 1, 1]
}

test "once a gap has reached 45 ms, a suspected notch puts off steps until the next event" {
  slow = known_wheel(120.0).vertical([each(1.0, 10.0)]).vertical([10.0], 45ms)
  drag = slow.vertical([20.0, 10.0, 120.0, 160.0])
  expect drag.steps().last_items(2) == [1, 6]
}

test "so it does once momentum has been labeled, even in the next gesture" {
  swipe = known_wheel(120.0).swipe(10.0)
  expect swipe.vertical([120.0]).steps().last() == 1
  expect swipe.vertical([-10.0, -30.0, -120.0]).steps().last() == -1
}
