// A slide viewer. Its user swipes, swipes again before the momentum has died, swipes back, and then
// reaches for a mouse.

import wheelstream { Event, Gesture, Interpreter, Options }

type Recording { events: List<Event> = [], now: Duration = 0s }

fn Recording.add(edit self, gap: Duration, y: F64) {
  @now += gap
  @events.push(Event { time: @now, y })
}

fn Recording.swipe(edit self, sign: F64, momentum_frames: Int) {
  for y in [2.0, 8.0, 19.0, 37.0, 58.0] { @add(16ms, sign * y) }
  for frame in 0..momentum_frames { @add(16ms, sign * (64.0 * F64.powi(0.95, frame)).round()) }
}

fn recorded_events() -> List<Event> {
  var recording = Recording {}
  recording.swipe(1.0, 30)
  recording.swipe(1.0, 50)
  recording.swipe(-1.0, 90)
  recording.now += 1s
  for _ in 0..4 { recording.add(70ms, 120.0) }
  recording.events
}

fn describe(gesture: Gesture) {
  label = "{gesture.source.name} {gesture.direction.name}, after a {gesture.cause.name}"
  Console.print(
    "  ended: {label}: {gesture.distance} px, {gesture.momentum_distance} of them momentum"
  )
}

fn main() {
  var interpreter = Interpreter.new(Options { mode: :paging }), slide = 1
  for event in recorded_events() {
    update = interpreter.push(event)
    if update.ended is some(gesture) { describe(gesture) }
    if update.steps != 0 {
      slide += update.steps
      Console.print("{event.time.ms()} ms: slide {slide}")
    }
  }

  if interpreter.finish() is some(gesture) { describe(gesture) }
}
