// Separates raw scroll events into deliberate gestures, and gives each as a smooth distance and as
// whole steps.

pub module

must not panic

// The state machine behind these calls, and the views of it that only the laws use.
part core/machine, laws/views

import ./core/active { Active }
import ./core/context { longest_frame }
import ./core/device { Device }
import ./core/drift { Drift, Tremor }
import ./core/motion { HintKind, Length, Motion, from_pixels, max_length, pixel, to_pixels }
import ./core/pace { Pace }
import ./core/remainder { Remainder }
import ./core/track { StepSize, Track, clear_change }

pub type Event = motion.Event
pub type Unit = motion.Unit
pub type Hint = motion.Hint
pub type BadEvent = motion.BadEvent
pub type Axis = motion.Axis
pub type Direction = motion.Direction
pub type Source = device.Source
pub type Mode = track.Mode
pub type Cause = track.Cause
pub type Gesture = track.Gesture

pub data Options {
  mode: Mode = :scrolling,
  // How many pixels of smooth movement make a step.
  step_size: F64 = 40.0,
  // A silence that's longer than this ends a gesture, unless it turns out to be a stall.
  pause: Duration = 200ms,
}

pub type BadOptions = step_size | pause

BadOptions is Shown {
  fn text(self) -> Text {
    match self {
      :step_size => "step_size has to be from a millionth of a pixel to 9 billion pixels"
      :pause => "pause has to be more than zero"
    }
  }
}

// What one event did.
pub data Update {
  // How far to move now, in pixels along the gesture's axis.
  distance: F64 = 0.0,
  // How many steps to take now, along the same axis.
  steps: Int = 0,
  // The gesture that's under way, including this event.
  gesture: Gesture? = none,
  // The gesture before it, if this event showed that to be over.
  ended: Gesture? = none,
}

pub type Interpreter {
  internal readonly mode: Mode,
  internal readonly step_size: StepSize,
  // The smallest step size since the latest motion. A stall is judged by this, so that a change of
  // settings never cuts one short.
  finest_step: StepSize,
  internal readonly pause: Duration,
  internal readonly device: Device,
  internal readonly remainder: Remainder = Remainder.new(),
  state: State = :idle,
  // The latest gesture that a change of hint has ended since the last pause.
  cut_off: CutOff? = none,
  // Whether the hand may have changed devices since the last pause. That takes a gap of 45 ms, or
  // momentum, which goes on without it.
  internal readonly may_have_switched: Bool = false,
}
  claim if @state is :active(active) { active.track.source == @device.source_of(active.last) }
  claim if @state is :active(active) and active.missed > 0 { @device.returning_notch() is not none }
  claim if @state is :active(active) { active.track.end == active.last.time }
  // Only a wheel can turn more than one page in a gesture.
  claim if @state is :active(active) {
    active.track.source == :wheel or active.track.pages(@mode) <= 1
  }

export fn Interpreter.new(options: Options = Options {}) -> Interpreter fails BadOptions {
  claim if succeeds { result.gesture() is none and not result.has_stale_lead() }

  step_size = read_step_size(options.step_size)
  if options.pause <= 0s { fail :pause }
  Interpreter {
    mode: options.mode,
    step_size,
    finest_step: step_size,
    pause: options.pause,
    device: Device.new(),
  }
}

fn read_step_size(pixels: F64) -> StepSize fails BadOptions {
  offset = from_pixels(pixels) else fail :step_size
  StepSize.of(offset) else fail :step_size
}

// Sets the mode and the step size for the events to come, and keeps what's known of the wheel. The
// gesture under way goes on, but only its distance from here earns smooth steps. A change that's
// refused changes nothing, and nor does one to the settings that are in force.
export fn Interpreter.change_settings(edit self, mode: Mode, step_size: F64) fails BadOptions {
  claim if fails { identical(self, old self) }

  new_size = read_step_size(step_size)
  if mode == @mode and new_size == @step_size { return }

  match edit @state {
    :idle => {}
    :drifting(drift) => drift.count_afresh()
    :active(active) => active.track.count_afresh(@mode)
  }

  @mode = mode
  @step_size = new_size
  @finest_step = min(@finest_step, new_size)
}

// Takes the next event of the stream. One that's refused changes nothing.
export fn Interpreter.push(edit self, event: Event) -> Update fails BadEvent {
  claim if fails { identical(self, old self) }
  claim if succeeds { identical(result.gesture, @gesture()) }
  claim if succeeds and @last_moved() is some(time) { time <= event.time }
  claim @mode == old @mode and @step_size == old @step_size and @pause == old @pause

  next = Motion.from_event(event)
  if @last_moved() is some(time) and next.time < time { fail :out_of_order }
  if next.size() > @room_at(next.time) { fail :too_far }

  // Systems send empty events as fingers land and lift. They don't keep a gesture going.
  if next.size() == 0 {
    ended = @tick(next.time)
    return Update { gesture: @gesture(), ended }
  }

  ended = if @has_paused_before(next) {
    @rest()
  } else if @is_cut_off_by(next) {
    @cut()
  } else {
    none
  }

  update = @follow(next)
  Update { ..update, ended: ended else update.ended }
}

// Ends the gesture and returns it, if the stream has been silent for long enough by now. Only a
// program that wants to hear of the end before the next event has to call this.
export fn Interpreter.tick(edit self, now: Duration) -> Gesture? {
  if @is_over_by(now) { @rest() } else { none }
}

// Ends the gesture at once and returns it, and drops any part of a notch that a hinted wheel has
// turned. The next event may have any time.
export fn Interpreter.finish(edit self) -> Gesture? {
  @remainder = Remainder.new()
  @rest()
}

// The gesture that's under way.
export fn Interpreter.gesture(self) -> Gesture? { @current_track()?.gesture() }

// The notch size in pixels of the wheel that's been recognized.
export fn Interpreter.notch_size(self) -> F64? { to_pixels(try @device.notch) }

// Splits a whole recording into its gestures.
export fn interpret(events: [Event], options: Options = Options {}) -> List<Gesture>
    fails BadOptions | BadEvent {
  var interpreter = Interpreter.new(options), gestures = List<Gesture>()
  for event in events {
    if interpreter.push(event).ended is some(ended) { gestures.push(ended) }
  }

  if interpreter.finish() is some(ended) { gestures.push(ended) }
  gestures
}
