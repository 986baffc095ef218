import wheelstream { Event, Interpreter, Options, interpret }
import ./streams { paging, stream }

test "no events make no gestures" { expect stream().gestures().is_empty() }

test "fractions of a step add up" {
  expect stream().vertical([14.0, 15.0, 16.0, 17.0, 18.0, 95.0]).steps() == [0, 0, 1, 0, 1, 2]
  expect stream().vertical([-0.1; 400]).steps().sum() == -1
  expect stream().vertical([-0.1; 399]).steps().sum() == 0
  expect stream().vertical([4.0, 7.0, 19.0]).steps(Options { step_size: 10.0 }) == [0, 1, 2]
}

test "in paging mode, a gesture takes one step as soon as it has gone far enough" {
  expect stream().vertical([9.0, 30.0, 41.0, 250.0, 310.0]).steps(paging) == [0, 0, 1, 0, 0]
}

test "a pause ends a gesture, and discards its fraction" {
  expect stream().vertical([38.0, 1.0]).vertical([5.0], 200ms).pages() == [1]
  expect stream().vertical([38.0, 1.0]).vertical([5.0], 201ms).pages() == [0, 0]

  patient = Options { pause: 2s }
  expect stream().vertical([38.0, 1.0]).vertical([5.0], 2s).gestures(patient).size == 1
}

test "a tremor isn't a gesture, and a slow start loses no distance" {
  expect stream().vertical([1.0, -1.0, 2.0, -2.0, -1.0]).gestures().is_empty()
  expect stream().vertical([1.0; 4]).updates().map(update => update.distance)
    == [0.0, 0.0, 3.0, 1.0]
}

test "a line is 40 pixels sideways too" {
  var interpreter = Interpreter.new()
  update = interpreter.push(Event { time: 0s, x: -3.0, unit: :lines })
  gesture = update.gesture else panic("a gesture")
  expect gesture.direction == :left and gesture.distance == -120.0 and gesture.steps == -1
}

test "a gesture ignores the other axis" {
  [gesture] =
    stream().moves([(-9.0, 2.0), (-20.0, 25.0), (-15.0, -4.0)]).gestures() else panic("one gesture")
  expect gesture.direction == :left and gesture.direction.axis == :horizontal
  expect gesture.distance == -44.0 and gesture.steps == -1
  expect gesture.start == 16ms and gesture.end == 48ms
}

test "a slip backward is made up before the gesture moves on" {
  updates = stream().vertical([10.0, -2.0, 1.0, 5.0]).updates()
  expect updates.map(update => update.distance) == [10.0, 0.0, 0.0, 4.0]
}

test "empty events don't keep a gesture going" {
  expect stream().vertical([50.0, 1.0]).vertical([0.0; 20]).vertical([9.0, 50.0]).pages() == [1, 1]
}

test "a tick reports the end once, after the pause" {
  var interpreter = Interpreter.new()
  _ = interpreter.push(Event { time: 984ms, y: 49.0 })
  _ = interpreter.push(Event { time: 1s, y: 1.0 })
  expect interpreter.tick(each(0s, 1200ms)) is none
  expect interpreter.tick(1201ms)?.distance == 50.0
  expect interpreter.tick(2s) is none and interpreter.gesture() is none
  expect interpreter.push(Event { time: 2s, y: 5.0 }).ended is none
}

test "time can stand still, and can only go back after a finish" {
  var interpreter = Interpreter.new()
  _ = interpreter.push(Event { time: 1s, y: 5.0 })
  _ = interpreter.push(Event { time: 1s, y: 6.0 })
  expect interpreter.push(Event { time: 999ms, y: 7.0 }) fails :out_of_order
  expect interpreter.finish()?.distance == 11.0
  expect interpreter.push(Event { time: -5s, y: 7.0 }).distance == 7.0
}

test "a recording with a bad event is refused" {
  first = Event { time: 100ms, y: 50.0 }
  last = Event { time: 116ms, y: 30.0 }
  expect interpret([first, Event { time: 90ms, y: 40.0 }, last]) fails :out_of_order
  expect interpret([first, Event { time: 108ms, y: F64.nan() }, last]) fails :not_finite
  expect interpret([first, Event { time: 108ms, y: 1e10 }, last]) fails :too_far
}

test "a gesture that's too long to measure is refused, and the next one isn't" {
  var interpreter = Interpreter.new()
  _ = interpreter.push(Event { time: 0s, y: 8e9 })
  expect interpreter.push(Event { time: 1ms, y: 2e9 }) fails :too_far
  expect interpreter.push(Event { time: 5s, y: 2e9 }).ended?.distance == 8e9
}

test "options that make no sense are refused" {
  step_size = each(0.0, -1.0, 1e-9, 1e10, F64.nan())
  expect Interpreter.new(Options { step_size }) fails :step_size
  expect Interpreter.new(Options { pause: each(0s, -1s) }) fails :pause
}

test "an older event is taken once a tick has dropped the tremor before it" {
  var interpreter = Interpreter.new()
  _ = interpreter.push(Event { time: 1000ms, y: 2.0 })
  older = Event { time: 900ms, y: 5.0 }
  expect interpreter.tick(1200ms) is none
  expect interpreter.push(older) fails :out_of_order
  expect interpreter.tick(1201ms) is none
  expect interpreter.push(older).gesture?.distance == 5.0
}
