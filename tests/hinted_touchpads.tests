// Events that the system says are a touchpad's.

import wheelstream { Mode, Options }
import ./streams { fade, flick, known_wheel, paging, stream }

test "a hinted swipe that opens like the known wheel turns one page" {
  amounts = [120.0, 80.0, 40.0, 40.0, 40.0]
  swipe = known_wheel(40.0).touchpad(amounts)
  expect swipe.steps(paging)[3..] == [1, 0, 0, 0, 0]
  expect swipe.gestures(paging).map(gesture => gesture.source) == [:wheel, :smooth]
  expect swipe.notch_size() == 40.0
  expect known_wheel(40.0).vertical(amounts).steps(paging)[3..] == [3, 2, 1, 1, 1]
}

test "a hinted drag is smooth from its first event, and teaches no notch size" {
  drag = stream().touchpad([120.0; 5], 80ms)
  expect drag.updates().all(update => update.gesture?.source == :smooth)
  expect drag.steps() == [3; 5] and drag.notch_size() is none
}

test "a hinted drag puts off no steps, even if the known wheel was suspected just before" {
  suspected = known_wheel(120.0).vertical([5.0, 20.0]).vertical([120.0], 80ms)
  expect suspected.steps().last() == 1
  expect suspected.touchpad([120.0; 3], 80ms).steps().last_items(3) == [3, 3, 3]
}

test "even a tiny notch stays known through a hinted swipe, and is back at once" {
  turns = known_wheel(4.0).touchpad(flick).vertical([4.0; 2])
  expect turns.steps(paging).last_items(2) == [1, 1] and turns.notch_size() == 4.0
  expect turns.causes() == [:pause, :pause, :new_device]
}

test "a wheel with no hints is recognized between hinted drags, as it is between pauses" {
  var turns = stream()
  for _ in 0..3 { turns = turns.touchpad(flick).vertical([100.0]) }
  expect turns.notch_size() == 100.0
}

test "the touchpad hint leaves momentum, pushes, stalls and the axis to be inferred" {
  plain = each(
    stream().swipe(10.0).swipe(),
    stream().swipe(40.0).vertical([520.0], 350ms).vertical(fade(13.0)),
    stream().swipe(20.0).horizontal([19.0, 21.0, 22.0]),
    stream().vertical([1.0, -2.0, 9.0, -5.0, -4.0]).moves([(30.0, -20.0)]),
  )

  options = Options { mode: each(Mode.all) }
  hinted = plain.with_hint(:touchpad)
  expect hinted.gestures(options) == plain.gestures(options)
  expect hinted.steps(options) == plain.steps(options)
}
