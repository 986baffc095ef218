// Separates raw scroll events into deliberate gestures, and gives each as a smooth distance and as
// whole steps.

pub module

import ./core/motion { Length, Motion, from_pixels, max_length, pixel, to_pixels }
import ./core/track { StepSize, Track, clear_change }

pub type Event = motion.Event
pub type Unit = motion.Unit
pub type BadEvent = motion.BadEvent
pub type Axis = motion.Axis
pub type Direction = motion.Direction
pub type Mode = track.Mode
pub type Cause = track.Cause
pub type Gesture = track.Gesture

// Less than this is a resting finger's tremor, and says too little about the axis.
const dead_zone = 3 * pixel

pub data Options {
  mode: Mode = :scrolling,
  // How many pixels of smooth movement make a step.
  step_size: F64 = 40.0,
  // A silence that's longer than this ends a gesture.
  pause: Duration = 200ms,
}

pub type BadOptions = step_size | pause

BadOptions is Shown {
  fn text(self) -> Text {
    match self {
      :step_size => "step_size has to be from a millionth of a pixel to 9 billion pixels"
      :pause => "pause has to be more than zero"
    }
  }
}

// What one event did.
pub data Update {
  // How far to move now, in pixels along the gesture's axis.
  distance: F64 = 0.0,
  // How many steps to take now, along the same axis.
  steps: Int = 0,
  // The gesture that's under way, including this event.
  gesture: Gesture? = none,
  // The gesture before it, if this event showed that to be over.
  ended: Gesture? = none,
}

pub type Interpreter {
  mode: Mode,
  step_size: StepSize,
  pause: Duration,
  // The latest event that moved, unless the stream has paused since.
  last: Motion? = none,
  // The sum of the movement since a pause, for as long as it's inside the dead zone.
  drift: Motion? = none,
  track: Track? = none,
}

export fn Interpreter.new(options: Options = Options {}) -> Interpreter fails BadOptions {
  offset = from_pixels(options.step_size) else fail :step_size
  step_size = StepSize.of(offset) else fail :step_size
  if options.pause <= 0s { fail :pause }
  Interpreter { mode: options.mode, step_size, pause: options.pause }
}

// Takes the next event of the stream. One that's refused changes nothing.
export fn Interpreter.push(edit self, event: Event) -> Update fails BadEvent {
  next = Motion.from_event(event)
  if @last is some(last) and next.time < last.time { fail :out_of_order }
  if next.size() > @room_at(next.time) { fail :too_far }

  paused = @tick(next.time)

  // Systems send empty events as fingers land and lift. They don't keep a gesture going.
  if next.size() == 0 { return Update { gesture: @gesture(), ended: paused } }
  update = @follow(next)
  Update { ..update, ended: paused else update.ended }
}

// Ends the gesture and returns it, if the stream has been silent for long enough by now. Only a
// program that wants to hear of the end before the next event has to call this.
export fn Interpreter.tick(edit self, now: Duration) -> Gesture? {
  if @is_over_by(now) { @finish() } else { none }
}

// Ends the gesture at once and returns it. The next event may have any time.
export fn Interpreter.finish(edit self) -> Gesture? {
  ended = @gesture()
  @last = none
  @drift = none
  @track = none
  ended
}

// The gesture that's under way.
export fn Interpreter.gesture(self) -> Gesture? { @track?.gesture() }

// Splits a whole recording into its gestures.
export fn interpret(events: [Event], options: Options = Options {}) -> List<Gesture>
    fails BadOptions | BadEvent {
  var interpreter = Interpreter.new(options), gestures = List<Gesture>()
  for event in events {
    if interpreter.push(event).ended is some(ended) { gestures.push(ended) }
  }

  if interpreter.finish() is some(ended) { gestures.push(ended) }
  gestures
}

fn Interpreter.is_over_by(self, now: Duration) -> Bool {
  @last is some(last) and now - last.time > @pause
}

// How far an event at this time may go without making a gesture too long to measure.
fn Interpreter.room_at(self, time: Duration) -> Int {
  used = if @track is some(current) and not @is_over_by(time) { current.distance } else { 0 }
  max_length - clear_change - used
}

fn Interpreter.follow(edit self, next: Motion) -> Update {
  @last = next
  current = @track else return @begin(next)
  cause = boundary(current, next) else return @advance(current, next)

  // The slip that led up to a reversal was the new gesture's beginning.
  first = if cause == :reversal { next.longer_by(current.behind) } else { next }
  update = @advance(Track.new(next.direction(), cause, next.time), first)
  Update { ..update, ended: current.gesture() }
}

// Why the next motion begins a new gesture, if it does.
fn boundary(current: Track, next: Motion) -> Cause? {
  if current.is_reversed_by(next) { return :reversal }
  if current.is_turned_by(next) and not current.is_locked() { return :turn }
  none
}

// Begins the first gesture after a pause, once the movement has left the dead zone.
fn Interpreter.begin(edit self, next: Motion) -> Update {
  total = if @drift is some(drift) { drift.followed_by(next) } else { next }
  if total.size() < dead_zone {
    @drift = total
    return Update {}
  }

  @drift = none
  @advance(Track.new(total.direction(), :pause, next.time), total)
}

fn Interpreter.advance(edit self, before: Track, next: Motion) -> Update {
  var after = before
  after.advance(next)
  after.count_distance(@mode, @step_size)
  @track = after

  sign = after.direction.sign
  Update {
    distance: to_pixels(sign * (after.distance - before.distance)),
    steps: sign * (after.steps - before.steps),
    gesture: after.gesture(),
  }
}
