// The interpreter's state machine. It's idle after a pause, drifts while the movement is only a
// tremor, and is active from when that becomes a gesture until a pause or a change of hint.

part of wheelstream

type State = idle | drifting(Drift) | active(Active)

// What the next gesture's cause depends on, when a change of hint has ended one.
data CutOff { direction: Direction, hint: HintKind? }

fn CutOff.cause_of(self, first: Motion, source: Source) -> Cause {
  if first.direction().opposes(@direction) { return :reversal }
  if first.direction() != @direction { return :turn }
  is_push = @hint == :momentum and source != :wheel and first.hint != :momentum
  if is_push { :push } else { :new_device }
}

internal fn Interpreter.current_track(self) -> Track? {
  if @state is :active(active) { active.track } else { none }
}

internal fn Interpreter.last_moved(self) -> Duration? {
  match @state {
    :idle => none
    :drifting(drift) => drift.net.time
    :active(active) => active.last.time
  }
}

// The hint of the movement that's under way.
internal fn Interpreter.last_hint(self) -> HintKind? {
  match @state {
    :idle => none
    :drifting(drift) => drift.net.hint
    :active(active) => active.last.hint
  }
}

// Whether no event could still belong to the movement that's under way.
fn Interpreter.is_over_by(self, now: Duration) -> Bool {
  silence = now - (@last_moved() else return false)
  if silence <= @pause { return false }
  not (@state is :active(active) and active.may_be_stalled(silence, @finest_step))
}

// Whether the silence before the next motion was a pause, and not a stall or just a gap.
fn Interpreter.has_paused_before(self, next: Motion) -> Bool {
  silence = next.time - (@last_moved() else return false)
  if silence <= @pause { return false }
  not (@state is :active(active) and active.is_resumed_by(next, silence, @finest_step))
}

// Whether the next motion's hint ends the movement that's under way.
fn Interpreter.is_cut_off_by(self, next: Motion) -> Bool {
  next.hint != @last_hint() and not (@state is :active(active) and active.is_carried_on_by(next))
}

// Ends the movement at a pause, and returns its gesture.
fn Interpreter.rest(edit self) -> Gesture? {
  ended = @gesture()
  @state = :idle
  @cut_off = none
  ended
}

// Ends the movement as a pause would, apart from the next gesture's cause, and returns its gesture.
fn Interpreter.cut(edit self) -> Gesture? {
  if @state is :active(active) {
    @cut_off = CutOff { direction: active.track.direction, hint: active.last.hint }
  }

  ended = @gesture()
  @state = :idle
  ended
}

// How far an event at this time may go without making a gesture too long to measure.
fn Interpreter.room_at(self, time: Duration) -> Int {
  used = if @state is :active(active) and not @is_over_by(time) { active.track.distance } else { 0 }
  max_length - clear_change - used
}

// Takes a motion that `push` has checked, once any pause or change of hint before it has ended the
// movement. The device judges who sent it, and it then adds to a tremor, begins a gesture or
// carries one on.
fn Interpreter.follow(edit self, next: Motion) -> Update {
  proved require next.size() <= @room_at(next.time) and not @is_over_by(next.time)
  proved require next.size() > 0 and (@state is :idle or not @is_cut_off_by(next))

  // The swipe laws start from a gesture's first event, and these claims say what that leaves.
  // They're here because only this function sees both the device judge the event and the gesture
  // begin.
  spec has_begun = (old self).current_track() is none or result.ended is not none

  claim if has_begun { @has_just_begun(next) }

  // A first motion that's read as a notch is labeled as one, so any other was judged as it came.
  claim if has_begun and next.hint is none and @device.source != :wheel {
    @device.suspects_from(next)
      and (@device.needs_a_repeat(next, false) or (old @device).suspects_a_wheel())
  }

  @finest_step = @step_size
  @may_have_switched =
    @last_moved() is some(time) and (@may_have_switched or next.time - time >= longest_frame)

  var sender = copy @device
  match @state {
    :idle => {
      sender.observe(next, 0s, :pause)
      @begin(Drift.new(next.time), next, sender)
    }
    :drifting(drift) => {
      sender.observe(next, next.time - drift.net.time, :tremor)
      is_notch = sender.source_of(next) == :wheel
      @begin(if is_notch { Drift.new(next.time) } else { drift }, next, sender)
    }
    :active(active) => {
      gap = next.time - active.last.time
      sender.observe(next, gap, if gap > @pause { :stall } else { active.backdrop() })
      @carry_on(active, next, sender)
    }
  }
}

// Begins the first gesture after a pause or a change of hint, once the movement has left the dead
// zone. It's measured from where the fingers turned, so that a tremor the other way doesn't count
// against it.
fn Interpreter.begin(edit self, drift: Drift, next: Motion, sender: Device) -> Update {
  proved require next.size() <= max_length - clear_change
  proved require next.hint != :wheel or (next.size() > 0 and drift.net.size() == 0)

  claim @unspent() + @spent(result) <= drift.unspent() + next.size()

  total = drift.net.followed_by(next)
  if next.hint != :wheel and Tremor.of(total) is some(tremor) {
    @device = sender
    @state = :drifting(drift.moved_to(tremor))
    return Update {}
  }

  first = total.longer_by(drift.against(total.direction()))
  cause = @cut_off?.cause_of(first, sender.source_of(next)) else :pause
  begun = Track.new(total.direction(), cause, next.time, drift.stale(total.direction()))
  @advance(Active.new(begun, next, none), first, sender)
}

// Carries the gesture on, or ends it and begins the next, if the motion breaks with it.
fn Interpreter.carry_on(edit self, active: Active, next: Motion, sender: Device) -> Update {
  proved require active.track.distance + next.size() <= max_length - clear_change
  proved require active.track.source != :smooth or sender.source_of(next) != :unknown
  proved require can_be_from(next, sender)
  proved require active.track.source == :wheel or active.track.pages(@mode) <= 1

  claim @unspent() + @spent(result) <= active.track.unspent(@step_size) + next.size()

  gap = next.time - active.last.time
  source = sender.source_of(next)
  if active.boundary(next, gap, source) is some(cause) {
    // The slip that led up to the fingers' reversal was the new gesture's beginning.
    has_slipped = cause == :reversal and source == :smooth
    first = if has_slipped { next.longer_by(active.track.slip_toward_reversal) } else { next }
    stale = if has_slipped { active.track.mark.stale_slip } else { 0 }
    begun = Track.new(next.direction(), cause, next.time, stale)
    missed = active.missed_before(next)
    update = @advance(Active { ..Active.new(begun, next, gap), missed }, first, sender)
    return Update { ..update, ended: active.track.gesture() }
  }

  var continued = copy active
  continued.observe(next, gap)
  @advance(continued, next, sender)
}

// Moves a gesture on by its latest motion, and makes it the one that's under way. If that motion
// began it, `next` includes the tremor or slip that led up to it.
fn Interpreter.advance(edit self, active: Active, next: Motion, sender: Device) -> Update {
  proved require active.track.can_take(next, sender.source_of(next))
  proved require next.time == active.last.time and next.hint == active.last.hint
  proved require can_be_from(next, sender)
  proved require sender.source_of(next) == :wheel or active.track.pages(@mode) <= 1

  @remainder.face(active.track.direction)
  suspected = sender.suspected_notches(active.last)
  var track = active.track
  if next.hint == :wheel {
    track.turn_hinted_wheel(next, @remainder.add(next.count))
  } else if next.hint is none and sender.turning_notch() is some(notch) {
    track.turn_wheel(next, notch, active.missed, is_all_notches: @device.opening_notch() == notch)
  } else {
    track = @glide(active, next, sender.source_of(next), suspected)
  }

  @device = sender
  @state = :active(Active { ..active, track, missed: active.missed_after(track, suspected) })
  Update.between(active.track, track)
}

// The track after a motion that isn't known to be a wheel's, with the steps that it may take. It
// only puts steps off for suspected notches if the hand has had time to reach the wheel.
fn Interpreter.glide(
  edit self,
  active: Active,
  next: Motion,
  source: Source,
  suspected: Length?,
) -> Track {
  proved require active.track.can_take(next, source)

  var track = active.track
  track.glide(next, source, active.pace.fade is not none)
  if track.is_momentum { @may_have_switched = true }
  if @mode == :scrolling or active.may_turn_page() {
    track.count_distance(@mode, @step_size, if @may_have_switched { suspected } else { none })
  }

  track
}

fn Update.between(before: Track, after: Track) -> Update {
  sign = after.direction.sign
  Update {
    distance: to_pixels(sign * (after.distance - before.distance)),
    steps: sign * (after.steps - before.steps),
    gesture: after.gesture(),
  }
}

// The motion moves, and by at least a pixel if it's only inferred to be a wheel's.
spec fn can_be_from(next: Motion, sender: Device) -> Bool {
  if next.hint is none and sender.source == :wheel { next.size() >= pixel } else { next.size() > 0 }
}
