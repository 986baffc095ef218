// Builds streams of events, and plays them through the package as a user would.

import wheelstream { Cause, Event, Gesture, Hint, Interpreter, Options, Update, interpret }

pub const paging = Options { mode: :paging }

// The hints that the fingers' events can have.
pub const finger_hints: List<Hint?> = [none, :touchpad]

pub data Stream { events: List<Event> = [], now: Duration = 0s }

pub fn stream() -> Stream { Stream {} }

// Adds an event for each (x, y), one gap after the event before it.
pub fn Stream.moves(take self, amounts: [(F64, F64)], gap: Duration = 16ms) -> Stream {
  for (x, y) in amounts {
    @now += gap
    @events.push(Event { time: @now, x, y })
  }

  self
}

pub fn Stream.vertical(take self, amounts: [F64], gap: Duration = 16ms) -> Stream {
  @moves(amounts.map(y => (0.0, y)), gap)
}

pub fn Stream.horizontal(take self, amounts: [F64], gap: Duration = 16ms) -> Stream {
  @moves(amounts.map(x => (x, 0.0)), gap)
}

// Adds an event with this hint for each vertical amount.
pub fn Stream.hinted(take self, hint: Hint?, amounts: [F64], gap: Duration = 16ms) -> Stream {
  for y in amounts { self = @send(Event { time: @now + gap, y, hint }) }
  self
}

// The same events, all with this hint.
pub fn Stream.with_hint(self, hint: Hint?) -> Stream {
  Stream { ..self, events: @events.map(event => Event { ..event, hint }) }
}

pub fn Stream.send(take self, event: Event) -> Stream {
  @now = event.time
  @events.push(event)
  self
}

pub fn Stream.touchpad(take self, amounts: [F64], gap: Duration = 16ms) -> Stream {
  @hinted(:touchpad, amounts, gap)
}

pub fn Stream.momentum(take self, amounts: [F64], gap: Duration = 16ms) -> Stream {
  @hinted(:momentum, amounts, gap)
}

// Adds a hinted wheel's events, each with its size as its count.
pub fn Stream.wheel(take self, amounts: [i32], gap: Duration = 16ms) -> Stream {
  for y in amounts { self = @hinted(:wheel(Int(y).abs()), [F64(y)], gap) }
  self
}

pub fn Stream.wait(take self, silence: Duration) -> Stream {
  @now += silence
  self
}

// The interpreter at the end of a stream, and each event's update and the notch size after it.
pub data Replay { interpreter: Interpreter, updates: List<Update>, notch_sizes: List<F64?> }

pub fn Stream.play(self, options: Options = Options {}) -> Replay {
  var replay = Replay { interpreter: Interpreter.new(options), updates: [], notch_sizes: [] }
  for event in @events {
    replay.updates.push(replay.interpreter.push(event))
    replay.notch_sizes.push(replay.interpreter.notch_size())
  }

  replay
}

pub fn Stream.updates(self, options: Options = Options {}) -> List<Update> {
  @play(options).updates
}

// The steps that each event gave.
pub fn Stream.steps(self, options: Options = Options {}) -> List<Int> {
  @updates(options).map(update => update.steps)
}

pub fn Stream.gestures(self, options: Options = Options {}) -> List<Gesture> {
  interpret(@events, options)
}

pub fn Stream.causes(self) -> List<Cause> { @gestures().map(gesture => gesture.cause) }

// The notch size that's known at the end.
pub fn Stream.notch_size(self) -> F64? { @play().interpreter.notch_size() }

// The pages that each gesture turned.
pub fn Stream.pages(self) -> List<Int> { @gestures(paging).map(gesture => gesture.steps) }

// A stream in which a wheel has been recognized, and has come to rest.
pub fn known_wheel(notch: F64) -> Stream { stream().vertical([notch; 3], 80ms).wait(2s) }

// The same, for a wheel that rounds one notch in three up to the next pixel.
pub fn rounded_wheel(notch: F64) -> Stream {
  stream().vertical([notch, notch + 1.0, notch, notch], 80ms).wait(2s)
}

// What a wheel sends in whole pixels, for events of so many notches each. Its notch, and the
// fraction that it starts with, are measured in these parts of a pixel.
pub fn whole_pixels(counts: [Int], notch: Int, parts: Int, carried: Int = 0) -> List<F64> {
  var amounts = List<F64>(), position = carried
  for count in counts {
    amounts.push(F64((position + count * notch) / parts - position / parts))
    position += count * notch
  }

  amounts
}

// One frame's amounts, at an angle from straight down.
pub fn heading(degrees: Int, speed: F64) -> (F64, F64) {
  angle = F64(degrees).to_radians()
  (speed * angle.sin(), speed * angle.cos())
}

// What the fingers send in a brisk swipe.
pub const flick = [3.0, 8.0, 19.0, 37.0, 58.0, 71.0]

// Momentum in whole pixels, which loses so many thousandths of its speed each frame until it's
// below the last size.
pub fn fade(first: F64, last: F64 = 0.5, loss: Int = 50) -> List<F64> {
  var amounts = List<F64>(), amount = first
  while amount >= last {
    amounts.push(amount.round())
    amount *= 1.0 - F64(loss) / 1000.0
  }

  amounts
}

// A flick downward, and its momentum until that's below the last size.
pub fn Stream.swipe(take self, last: F64 = 0.5) -> Stream {
  @vertical(flick).vertical(fade(70.0, last))
}
