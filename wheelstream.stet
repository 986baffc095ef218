// Separates raw scroll events into deliberate gestures, and gives each as a smooth distance and as
// whole steps.

pub module

must not panic

import ./core/active { Active }
import ./core/context { longest_frame }
import ./core/device { Device }
import ./core/drift { Drift, Tremor }
import ./core/motion { HintKind, Length, Motion, from_pixels, max_length, pixel, to_pixels }
import ./core/pace { Pace }
import ./core/remainder { Remainder }
import ./core/track { StepSize, Track, clear_change }

pub type Event = motion.Event
pub type Unit = motion.Unit
pub type Hint = motion.Hint
pub type BadEvent = motion.BadEvent
pub type Axis = motion.Axis
pub type Direction = motion.Direction
pub type Source = device.Source
pub type Mode = track.Mode
pub type Cause = track.Cause
pub type Gesture = track.Gesture

pub data Options {
  mode: Mode = :scrolling,
  // How many pixels of smooth movement make a step.
  step_size: F64 = 40.0,
  // A silence that's longer than this ends a gesture, unless it turns out to be a stall.
  pause: Duration = 200ms,
}

pub type BadOptions = step_size | pause

BadOptions is Shown {
  fn text(self) -> Text {
    match self {
      :step_size => "step_size has to be from a millionth of a pixel to 9 billion pixels"
      :pause => "pause has to be more than zero"
    }
  }
}

// What one event did.
pub data Update {
  // How far to move now, in pixels along the gesture's axis.
  distance: F64 = 0.0,
  // How many steps to take now, along the same axis.
  steps: Int = 0,
  // The gesture that's under way, including this event.
  gesture: Gesture? = none,
  // The gesture before it, if this event showed that to be over.
  ended: Gesture? = none,
}

pub type Interpreter {
  internal readonly mode: Mode,
  internal readonly step_size: StepSize,
  // The smallest step size since the latest motion. A stall is judged by this, so that a change of
  // settings never cuts one short.
  finest_step: StepSize,
  internal readonly pause: Duration,
  internal readonly device: Device,
  internal readonly remainder: Remainder = Remainder.new(),
  state: State = :idle,
  // The latest gesture that a change of hint has ended since the last pause.
  cut_off: CutOff? = none,
  // Whether the hand may have changed devices since the last pause. That takes a gap of 45 ms, or
  // momentum, which goes on without it.
  internal readonly may_have_switched: Bool = false,
}
  claim if @state is :active(active) { active.track.source == @device.source_of(active.last) }
  claim if @state is :active(active) and active.missed > 0 { @device.returning_notch() is not none }
  claim if @state is :active(active) { active.track.end == active.last.time }
  // Only a wheel can turn more than one page in a gesture.
  claim if @state is :active(active) {
    active.track.source == :wheel or active.track.pages(@mode) <= 1
  }

type State = idle | drifting(Drift) | active(Active)

// What the next gesture's cause depends on, when a change of hint has ended one.
data CutOff { direction: Direction, hint: HintKind? }

fn CutOff.cause_of(self, first: Motion, source: Source) -> Cause {
  if first.direction().opposes(@direction) { return :reversal }
  if first.direction() != @direction { return :turn }
  is_push = @hint == :momentum and source != :wheel and first.hint != :momentum
  if is_push { :push } else { :new_device }
}

export fn Interpreter.new(options: Options = Options {}) -> Interpreter fails BadOptions {
  claim if succeeds { result.gesture() is none and not result.has_stale_lead() }

  step_size = read_step_size(options.step_size)
  if options.pause <= 0s { fail :pause }
  Interpreter {
    mode: options.mode,
    step_size,
    finest_step: step_size,
    pause: options.pause,
    device: Device.new(),
  }
}

fn read_step_size(pixels: F64) -> StepSize fails BadOptions {
  offset = from_pixels(pixels) else fail :step_size
  StepSize.of(offset) else fail :step_size
}

// Sets the mode and the step size for the events to come, and keeps what's known of the wheel. The
// gesture under way goes on, but only its distance from here earns smooth steps. A change that's
// refused changes nothing, and nor does one to the settings that are in force.
export fn Interpreter.change_settings(edit self, mode: Mode, step_size: F64) fails BadOptions {
  claim if fails { identical(self, old self) }

  new_size = read_step_size(step_size)
  if mode == @mode and new_size == @step_size { return }

  match edit @state {
    :idle => {}
    :drifting(drift) => drift.count_afresh()
    :active(active) => active.track.count_afresh(@mode)
  }

  @mode = mode
  @step_size = new_size
  @finest_step = min(@finest_step, new_size)
}

// Takes the next event of the stream. One that's refused changes nothing.
export fn Interpreter.push(edit self, event: Event) -> Update fails BadEvent {
  claim if fails { identical(self, old self) }
  claim if succeeds { identical(result.gesture, @gesture()) }
  claim if succeeds and @last_moved() is some(time) { time <= event.time }
  claim @mode == old @mode and @step_size == old @step_size and @pause == old @pause

  next = Motion.from_event(event)
  if @last_moved() is some(time) and next.time < time { fail :out_of_order }
  if next.size() > @room_at(next.time) { fail :too_far }

  // Systems send empty events as fingers land and lift. They don't keep a gesture going.
  if next.size() == 0 {
    ended = @tick(next.time)
    return Update { gesture: @gesture(), ended }
  }

  ended = if @has_paused_before(next) {
    @rest()
  } else if @is_cut_off_by(next) {
    @cut()
  } else {
    none
  }

  update = @follow(next)
  Update { ..update, ended: ended else update.ended }
}

// Ends the gesture and returns it, if the stream has been silent for long enough by now. Only a
// program that wants to hear of the end before the next event has to call this.
export fn Interpreter.tick(edit self, now: Duration) -> Gesture? {
  if @is_over_by(now) { @rest() } else { none }
}

// Ends the gesture at once and returns it, and drops any part of a notch that a hinted wheel has
// turned. The next event may have any time.
export fn Interpreter.finish(edit self) -> Gesture? {
  @remainder = Remainder.new()
  @rest()
}

// The gesture that's under way.
export fn Interpreter.gesture(self) -> Gesture? { @current_track()?.gesture() }

// The notch size in pixels of the wheel that's been recognized.
export fn Interpreter.notch_size(self) -> F64? { to_pixels(try @device.notch) }

// Splits a whole recording into its gestures.
export fn interpret(events: [Event], options: Options = Options {}) -> List<Gesture>
    fails BadOptions | BadEvent {
  var interpreter = Interpreter.new(options), gestures = List<Gesture>()
  for event in events {
    if interpreter.push(event).ended is some(ended) { gestures.push(ended) }
  }

  if interpreter.finish() is some(ended) { gestures.push(ended) }
  gestures
}

internal fn Interpreter.current_track(self) -> Track? {
  if @state is :active(active) { active.track } else { none }
}

internal fn Interpreter.last_moved(self) -> Duration? {
  match @state {
    :idle => none
    :drifting(drift) => drift.net.time
    :active(active) => active.last.time
  }
}

// The hint of the movement that's under way.
internal fn Interpreter.last_hint(self) -> HintKind? {
  match @state {
    :idle => none
    :drifting(drift) => drift.net.hint
    :active(active) => active.last.hint
  }
}

// Whether no event could still belong to the movement that's under way.
fn Interpreter.is_over_by(self, now: Duration) -> Bool {
  silence = now - (@last_moved() else return false)
  if silence <= @pause { return false }
  not (@state is :active(active) and active.may_be_stalled(silence, @finest_step))
}

// Whether the silence before the next motion was a pause, and not a stall or just a gap.
fn Interpreter.has_paused_before(self, next: Motion) -> Bool {
  silence = next.time - (@last_moved() else return false)
  if silence <= @pause { return false }
  not (@state is :active(active) and active.is_resumed_by(next, silence, @finest_step))
}

// Whether the next motion's hint ends the movement that's under way.
fn Interpreter.is_cut_off_by(self, next: Motion) -> Bool {
  next.hint != @last_hint() and not (@state is :active(active) and active.is_carried_on_by(next))
}

// Ends the movement at a pause, and returns its gesture.
fn Interpreter.rest(edit self) -> Gesture? {
  ended = @gesture()
  @state = :idle
  @cut_off = none
  ended
}

// Ends the movement as a pause would, apart from the next gesture's cause, and returns its gesture.
fn Interpreter.cut(edit self) -> Gesture? {
  if @state is :active(active) {
    @cut_off = CutOff { direction: active.track.direction, hint: active.last.hint }
  }

  ended = @gesture()
  @state = :idle
  ended
}

// How far an event at this time may go without making a gesture too long to measure.
fn Interpreter.room_at(self, time: Duration) -> Int {
  used = if @state is :active(active) and not @is_over_by(time) { active.track.distance } else { 0 }
  max_length - clear_change - used
}

fn Interpreter.follow(edit self, next: Motion) -> Update {
  proved require next.size() <= @room_at(next.time) and not @is_over_by(next.time)
  proved require next.size() > 0 and (@state is :idle or not @is_cut_off_by(next))

  spec has_begun = (old self).current_track() is none or result.ended is not none

  claim if has_begun { @has_just_begun(next) }

  // A first motion that's read as a notch is labeled as one, so any other was judged as it came.
  claim if has_begun and next.hint is none and @device.source != :wheel {
    @device.suspects_from(next)
      and (@device.needs_a_repeat(next, false) or (old @device).suspects_a_wheel())
  }

  @finest_step = @step_size
  @may_have_switched =
    @last_moved() is some(time) and (@may_have_switched or next.time - time >= longest_frame)

  var sender = copy @device
  match @state {
    :idle => {
      sender.observe(next, 0s, :pause)
      @begin(Drift.new(next.time), next, sender)
    }
    :drifting(drift) => {
      sender.observe(next, next.time - drift.net.time, :tremor)
      is_notch = sender.source_of(next) == :wheel
      @begin(if is_notch { Drift.new(next.time) } else { drift }, next, sender)
    }
    :active(active) => {
      gap = next.time - active.last.time
      sender.observe(next, gap, if gap > @pause { :stall } else { active.backdrop() })
      @carry_on(active, next, sender)
    }
  }
}

// Begins the first gesture after a pause or a change of hint, once the movement has left the dead
// zone. It's measured from where the fingers turned, so that a tremor the other way doesn't count
// against it.
fn Interpreter.begin(edit self, drift: Drift, next: Motion, sender: Device) -> Update {
  proved require next.size() <= max_length - clear_change
  proved require next.hint != :wheel or (next.size() > 0 and drift.net.size() == 0)

  claim @unspent() + @spent(result) <= drift.unspent() + next.size()

  total = drift.net.followed_by(next)
  if next.hint != :wheel and Tremor.of(total) is some(tremor) {
    @device = sender
    @state = :drifting(drift.moved_to(tremor))
    return Update {}
  }

  first = total.longer_by(drift.against(total.direction()))
  cause = @cut_off?.cause_of(first, sender.source_of(next)) else :pause
  begun = Track.new(total.direction(), cause, next.time, drift.stale(total.direction()))
  @advance(Active.new(begun, next, none), first, sender)
}

fn Interpreter.carry_on(edit self, active: Active, next: Motion, sender: Device) -> Update {
  proved require active.track.distance + next.size() <= max_length - clear_change
  proved require active.track.source != :smooth or sender.source_of(next) != :unknown
  proved require can_be_from(next, sender)
  proved require active.track.source == :wheel or active.track.pages(@mode) <= 1

  claim @unspent() + @spent(result) <= active.track.unspent(@step_size) + next.size()

  gap = next.time - active.last.time
  source = sender.source_of(next)
  if active.boundary(next, gap, source) is some(cause) {
    // The slip that led up to the fingers' reversal was the new gesture's beginning.
    has_slipped = cause == :reversal and source == :smooth
    first = if has_slipped { next.longer_by(active.track.slip_toward_reversal) } else { next }
    stale = if has_slipped { active.track.mark.stale_slip } else { 0 }
    begun = Track.new(next.direction(), cause, next.time, stale)
    missed = active.missed_before(next)
    update = @advance(Active { ..Active.new(begun, next, gap), missed }, first, sender)
    return Update { ..update, ended: active.track.gesture() }
  }

  var continued = copy active
  continued.observe(next, gap)
  @advance(continued, next, sender)
}

// Moves a gesture on by its latest motion, and makes it the one that's under way. If that motion
// began it, `next` includes the tremor or slip that led up to it.
fn Interpreter.advance(edit self, active: Active, next: Motion, sender: Device) -> Update {
  proved require active.track.can_take(next, sender.source_of(next))
  proved require next.time == active.last.time and next.hint == active.last.hint
  proved require can_be_from(next, sender)
  proved require sender.source_of(next) == :wheel or active.track.pages(@mode) <= 1

  @remainder.face(active.track.direction)
  suspected = sender.suspected_notches(active.last)
  var track = active.track
  if next.hint == :wheel {
    track.turn_hinted_wheel(next, @remainder.add(next.count))
  } else if next.hint is none and sender.turning_notch() is some(notch) {
    track.turn_wheel(next, notch, active.missed, is_all_notches: @device.opening_notch() == notch)
  } else {
    track = @glide(active, next, sender.source_of(next), suspected)
  }

  @device = sender
  @state = :active(Active { ..active, track, missed: active.missed_after(track, suspected) })
  Update.between(active.track, track)
}

// The track after a motion that isn't known to be a wheel's, with the steps that it may take. It
// only puts steps off for suspected notches if the hand has had time to reach the wheel.
fn Interpreter.glide(
  edit self,
  active: Active,
  next: Motion,
  source: Source,
  suspected: Length?,
) -> Track {
  proved require active.track.can_take(next, source)

  var track = active.track
  track.glide(next, source, active.pace.fade is not none)
  if track.is_momentum { @may_have_switched = true }
  if @mode == :scrolling or active.may_turn_page() {
    track.count_distance(@mode, @step_size, if @may_have_switched { suspected } else { none })
  }

  track
}

fn Update.between(before: Track, after: Track) -> Update {
  sign = after.direction.sign
  Update {
    distance: to_pixels(sign * (after.distance - before.distance)),
    steps: sign * (after.steps - before.steps),
    gesture: after.gesture(),
  }
}

// The motion moves, and by at least a pixel if it's only inferred to be a wheel's.
spec fn can_be_from(next: Motion, sender: Device) -> Bool {
  if next.hint is none and sender.source == :wheel { next.size() >= pixel } else { next.size() > 0 }
}

// For the laws in proved.stet: the gesture under way goes this way, as did its latest motion.
internal spec fn Interpreter.is_following(self, last: Motion) -> Bool {
  @state is :active(active)
    and active.last == last
    and active.pace.is_settled_at(last)
    and active.track.direction == last.direction()
}

// Any gesture under way has had only this motion.
spec fn Interpreter.has_just_begun(self, first: Motion) -> Bool {
  :active(active) = @state else return true
  active.last == first
    and active.pace.is_settled_at(first)
    and (first.hint == :momentum or active.pace.has_never_slowed())
    and active.track.slip_to_make_up == 0
    and active.track.mark.steps == 0
    and if @mode == :paging and first.hint != :momentum and active.track.source != :wheel {
      active.track.steps
        == if active.track.distance - active.track.mark.distance >= @step_size { 1 } else { 0 }
    }
}

// How many steps the gesture under way has taken in paging mode.
internal spec fn Interpreter.pages(self) -> Int { @current_track()?.pages(@mode) else 0 }

internal spec fn Interpreter.has_never_slowed(self) -> Bool {
  @state is :active(active) and active.pace.has_never_slowed()
}

// The latest motion went this way, and this many suspected notches took no step.
internal spec fn Interpreter.owes(self, steps: Int, direction: Direction) -> Bool {
  @state is :active(active) and active.missed == steps and active.last.direction() == direction
}

internal fn Interpreter.current_pace(self) -> Pace? {
  if @state is :active(active) { active.pace } else { none }
}

internal fn Interpreter.is_in_tail(self) -> Bool { @state is :active(active) and active.is_tail }

// Whether a tremor or a slip from before a change of settings may yet be part of a new gesture.
internal fn Interpreter.has_stale_lead(self) -> Bool {
  match @state {
    :idle => false
    :drifting(drift) => drift.is_stale()
    :active(active) => active.track.mark.stale_slip > 0
  }
}

// The most distance that has been sent and could yet earn smooth steps.
internal spec fn Interpreter.unspent(self) -> Int {
  match @state {
    :idle => 0
    :drifting(drift) => drift.unspent()
    :active(active) => active.track.unspent(@step_size)
  }
}

// The distance that an update's steps are worth, unless they're a wheel's.
internal spec fn Interpreter.spent(self, update: Update) -> Int {
  if update.gesture?.source == :wheel { 0 } else { update.steps.abs() * @step_size }
}
