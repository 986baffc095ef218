// Events that the system says are a wheel's, with a count of how far it turned.

import wheelstream { BadEvent, Event, Interpreter, Mode, Options, interpret }
import ./streams { flick, known_wheel, paging, stream }

test "a wheel that sends each notch in eight parts takes a step at every eighth" {
  options = Options { mode: each(Mode.all) }
  (gap, distances) = each((8ms, [240.0][..]), (60ms, [240.0][..]), (300ms, [15.0; 16][..]))
  turns = stream().wheel([15; 16], gap)
  expect turns.steps(options) == [0, 0, 0, 0, 0, 0, 0, 1, 0, 0, 0, 0, 0, 0, 0, 1]
  expect turns.gestures(options).map(gesture => gesture.distance) == distances
  expect turns.updates(options).all(update => update.gesture?.source == :wheel)
  expect turns.notch_size() is none
}

test "an accelerated wheel takes a step for each notch" {
  options = Options { mode: each(Mode.all) }
  turns = stream().hinted(:wheel(120), [0.5, 4.0, 13.0, 48.0, 103.0, 171.0, 220.0])
  expect turns.steps(options) == [1; 7]
  expect turns.gestures(options).map(gesture => gesture.distance) == [559.5]
}

test "a reversal drops a hinted wheel's remainder, and so does a finish" {
  turns = stream().wheel([90, -90, -30, 30, 270])
  expect turns.steps(paging) == [0, 0, -1, 0, 2]
  expect turns.causes() == [:pause, :reversal, :reversal]
  expect turns.wheel([60]).steps(paging).last() == 1

  var interpreter = turns.play(paging).interpreter
  _ = interpreter.finish()
  expect interpreter.push(Event { time: turns.now + 16ms, y: 60.0, hint: :wheel(60) }).steps == 0
}

test "a hinted wheel's smallest change of direction begins a gesture" {
  sideways = Event { time: 1s, x: 0.000002, y: -0.000001, hint: :wheel(119) }
  turns = stream().wait(900ms).wheel([119]).hinted(:wheel(119), [-0.000001]).send(sideways)
  expect turns.causes() == [:pause, :reversal, :turn] and turns.pages() == [0, 0, 0]
}

test "a hinted wheel's remainder is kept through ticks and empty events" {
  var interpreter = stream().wheel([40]).play(paging).interpreter
  expect interpreter.tick(1h)?.distance == 40.0
  _ = interpreter.push(Event { time: 2h, y: 40.0, hint: :wheel(40) })
  expect interpreter.push(Event { time: 3h }).ended?.distance == 40.0
  expect interpreter.push(Event { time: 4h, y: 40.0, hint: :wheel(40) }).steps == 1
}

test "a hinted wheel's remainder outlasts other devices, unless they begin a gesture another way" {
  half = known_wheel(120.0).wheel([60])
  kept = each(half.touchpad(flick), half.vertical([120.0]), half.touchpad([-2.0]))
  expect kept.wheel([60]).steps().last() == 1
  for dropped in [half.touchpad([-3.0]), half.vertical([-120.0]), half.horizontal([5.0])] {
    expect dropped.wait(2s).touchpad(flick).wheel([60, 60]).steps().last_items(2) == [0, 1]
  }
}

test "a hinted wheel doesn't change the notch size that was learned" {
  turns = known_wheel(40.0).wheel([120; 4], 300ms)
  expect turns.notch_size() == 40.0 and turns.vertical([80.0]).steps(paging).last() == 2
}

test "a count that's out of range is refused, and an empty event's adds nothing" {
  var interpreter = Interpreter.new(paging)
  expect interpreter.push(Event { time: 0ms, y: 100.0, hint: :wheel(100) }).steps == 0
  expect interpreter.push(Event { time: 16ms, y: 100.0, hint: :wheel(-1) }) fails :bad_count
  expect interpreter.push(Event { time: 32ms, y: 100.0, hint: :wheel(120_001) }) fails :bad_count
  expect interpreter.push(Event { time: 48ms, y: 0.0, hint: :wheel(120) }).steps == 0
  expect interpreter.push(Event { time: 64ms, y: 19.0, hint: :wheel(19) }).steps == 0
  expect interpreter.push(Event { time: 80ms, y: 1.0, hint: :wheel(1) }).steps == 1
  expect interpreter.push(Event { time: 96ms, y: 1.0, hint: :wheel(120_000) }).steps == 1000
}

test "a count that's out of range is refused in a recording, even with no movement" {
  count = each(Int.min_value(), -1, 120_001, Int.max_value())
  expect interpret([Event { time: 0s, y: each(0.0, 1.0), hint: :wheel(count) }]) fails :bad_count
  expect "{BadEvent.bad_count}" == "a wheel's count has to be from 0 to 120,000"
}

test "the count gives the steps, and the amounts give the distance" {
  turns = stream().hinted(:wheel(120_000), [-0.000001; 2]).hinted(:wheel(0), [-500.0])
  expect turns.steps() == [-1000, -1000, 0]
  expect turns.updates().map(update => update.distance) == [-0.000001, -0.000001, -500.0]
}
