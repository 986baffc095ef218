// The package's laws. Each function makes real calls. Most return whether their law held, and claim
// that it always does. Users can't import this file.
//
// A law holds whatever changes of settings came before it. Where one speaks of the steps that a
// distance earns, that's the distance since the gesture's mark, which is at zero with no change.

import ./core/context { Context, continuing }
import ./core/device { Device, Evidence, Suspect }
import ./core/motion { Direction, Length, Motion, max_length, pixel, to_pixels }
import ./core/notch { Notch, is_whole_notches, nearest_notches }
import ./core/track { Mark, Mode, Track }
import ./wheelstream { Event, Interpreter, Options, Update }

// An event is taken if its amounts are at most a million, any count is in range, it's no older than
// the event before it, and the gesture under way isn't already 8 billion pixels long. With none
// before it, any time does.
pub fn a_valid_event_is_taken(
  edit interpreter: Interpreter,
  earlier: Event?,
  event: Event,
) -> Bool {
  claim result

  if earlier is some(before) {
    _ = interpreter.push(before) catch _ { return true }
    if event.time < before.time { return true }
  } else {
    _ = interpreter.finish()
  }

  if event.hint is some(:wheel(count)) and not (0 <= count <= 120_000) { return true }
  is_measurable = -1e6 <= event.x <= 1e6 and -1e6 <= event.y <= 1e6
  distance = interpreter.current_track()?.distance else 0
  if not is_measurable or distance >= 8_000_000_000 * pixel { return true }
  _ = interpreter.push(event) catch _ { return false }
  true
}

// An update's steps are what its gesture's total grew by, and never go against the gesture. A
// gesture keeps its direction until it's reported as ended.
pub fn steps_add_up(edit interpreter: Interpreter, event: Event) -> Bool {
  claim if succeeds { result }

  before = interpreter.gesture()
  update = interpreter.push(event)
  if update.ended is some(ended) and before?.steps != ended.steps { return false }
  continued = if update.ended is none { before } else { none }
  after = update.gesture else return continued is none and update.steps == 0
  after.steps == (continued?.steps else 0) + update.steps
    and after.direction == (continued?.direction else after.direction)
    and update.steps * after.direction.sign >= 0
}

// So is its distance, before each is rounded to a float. A gesture is reported as ended just as it
// was last seen.
pub fn distances_add_up(edit interpreter: Interpreter, event: Event) -> Update {
  spec before = (old interpreter).current_track()

  claim if succeeds and result.ended is not none {
    identical(result.ended, (old interpreter).gesture())
  }

  claim if succeeds and interpreter.current_track() is none { identical(result.distance, 0.0) }
  claim if succeeds and interpreter.current_track() is some(after) {
    start = if result.ended is none { before?.distance else 0 } else { 0 }
    sign = after.direction.sign
    after.distance >= start
      and identical(result.distance, to_pixels(sign * (after.distance - start)))
      and identical(after.gesture().distance, to_pixels(sign * after.distance))
  }

  // Its momentum distance has the same sign, and grows by just the updates that are labeled so.
  claim if succeeds and interpreter.current_track() is some(after) {
    continued = if result.ended is none { before } else { none }
    moved = if after.gesture().is_momentum {
      after.distance - (continued?.distance else 0)
    } else {
      0
    }

    after.momentum_distance == (continued?.momentum_distance else 0) + moved
      and identical(
        after.gesture().momentum_distance,
        to_pixels(after.direction.sign * after.momentum_distance),
      )
  }

  interpreter.push(event)
}

// The laws of a recognized wheel, from here to the one on drags, are for events with no hint. They
// hold whatever hints came before.
fn could_be_notches(motion: Motion) -> Bool { motion.hint is none and motion.is_straight() }

// One notch of the wheel that's in use is one step, in any direction and at any time. It ends any
// suspicion of another wheel.
pub fn a_notch_is_a_step(edit interpreter: Interpreter, event: Event) -> Bool {
  claim if succeeds { result }

  notch = interpreter.device.turning_notch() else return true
  next = Motion.from_event(event)
  if not could_be_notches(next) or next.size() != notch { return true }
  interpreter.push(event).steps == (next.x + next.y).sign()
    and not interpreter.device.suspects_a_wheel()
    and interpreter.device.turning_notch() == notch
}

// Several notches in one event are as many steps, unless they've just been taken for one notch of a
// coarser wheel, which the next law limits. Notches under 10 pixels are left out, since a swipe may
// begin with their multiples.
pub fn merged_notches_are_steps(edit interpreter: Interpreter, event: Event) -> Bool {
  claim if succeeds { result }

  notch = interpreter.device.turning_notch() else return true
  next = Motion.from_event(event)
  if notch < 10 * pixel or not could_be_notches(next) or next.size() % notch != 0 { return true }
  steps = interpreter.push(event).steps
  if interpreter.device.turning_notch() == next.size() { return steps == next.direction().sign }
  steps == next.direction().sign * (next.size() / notch)
}

// After a single notch, the notch size outlasts any stream of its multiples, until one multiple has
// followed three pauses with no other size in between. A hinted event counts as a pause.
pub fn a_notch_outlasts_its_multiples(edit interpreter: Interpreter, events: [Event]) -> Bool {
  claim if succeeds { result }

  notch = interpreter.device.turning_notch() else return true
  if notch < 10 * pixel or interpreter.device.suspects_a_wheel() { return true }

  // The latest event's size, and how many pauses it has followed since there was another.
  var size: Int = notch, pauses = 0
  for event in events {
    invariant interpreter.device.turning_notch() == notch and 0 <= pauses < 3
    invariant interpreter.device.has_seen_at_most(pauses, size) and size % notch == 0

    next = Motion.from_event(event)
    if not could_be_notches(next) or next.size() == 0 or next.size() % notch != 0 { break }
    proof multiples_are_apart(size, next.size(), notch)
    if next.size() != size or size == notch { pauses = 0 }
    size = next.size()
    if follows_pause(interpreter, next) or interpreter.last_hint() is not none { pauses += 1 }
    if pauses == 3 { break }
    _ = interpreter.push(event)
    if interpreter.device.turning_notch() != notch { return false }
  }

  true
}

proof fn multiples_are_apart(first: Int, second: Int, notch: Notch) {
  require first % notch == 0 and second % notch == 0

  claim first == second or (first - second).abs() >= notch
}

fn follows_pause(interpreter: Interpreter, next: Motion) -> Bool {
  gesture = interpreter.gesture() else return true
  next.time - gesture.end > interpreter.pause
}

// After a pause, a wheel in use whose notch is under 10 pixels stays known through exact whole
// notches that go one way, at least 45 ms apart. It never takes more steps than notches, and has
// taken exactly as many from its third single notch on. Until then, a third merged event may get a
// coarser wheel recognized.
pub fn a_tiny_wheel_keeps_its_steps(
  edit interpreter: Interpreter,
  direction: Direction,
  events: [Event],
) -> Bool {
  claim if succeeds { result }

  notch = interpreter.device.turning_notch() else return true
  if notch >= 10 * pixel or interpreter.device.suspects_a_wheel() { return true }

  var spin = Spin { notch, direction }, steps = 0
  for event in events {
    // The spin is still the gesture under way, and its wheel is still known.
    invariant spin.is_followed_by(interpreter, steps) and spin.explains(interpreter.device)

    next = Motion.from_event(event)
    if not spin.fits(interpreter, next) { break }
    steps += turn_tiny_wheel(edit interpreter, spin, steps, event)
    spin = spin.after(next)
    if steps > spin.notches { return false }
    if interpreter.device.notch != notch {
      return spin.singles < 3 and spin.merged >= 3 and interpreter.device.source == :wheel
    }

    if spin.singles >= 3 and steps != spin.notches { return false }
  }

  true
}

// What a tiny wheel has sent since a pause. Its single and merged events are counted up to three.
data Spin {
  notch: Notch,
  direction: Direction,
  notches: Length = 0,
  singles: Few = 0,
  merged: Few = 0,
}

type Few = Int where 0 <= it <= 3

fn Spin.fits(self, interpreter: Interpreter, next: Motion) -> Bool {
  is_timely = if interpreter.last_moved() is some(time) and next.time - time <= interpreter.pause {
    @notches > 0 and next.time - time >= 45ms
  } else {
    @notches == 0
  }

  is_timely
    and could_be_notches(next)
    and next.direction() == @direction
    and next.size() > 0
    and next.size() % @notch == 0
}

fn Spin.after(self, next: Motion) -> Spin {
  notches = @notches + next.size() / @notch
  if next.size() == @notch {
    Spin { ..self, notches, singles: min(@singles + 1, 3) }
  } else {
    Spin { ..self, notches, merged: min(@merged + 1, 3) }
  }
}

// This is just a push, which returns its steps in the wheel's direction.
fn turn_tiny_wheel(edit interpreter: Interpreter, spin: Spin, steps: Int, event: Event) -> Int {
  spec next = Motion.from_event(event)

  proved require spin.is_followed_by(interpreter, steps) and spin.explains(interpreter.device)
  proved require spin.fits(interpreter, next)

  claim if succeeds { spin.notches + next.size() / spin.notch <= max_length }
  claim if succeeds { spin.after(next).allows(interpreter.device) }
  claim if succeeds { steps + result <= spin.after(next).notches }
  claim if succeeds and interpreter.device.notch == spin.notch {
    spin.after(next).is_followed_by(interpreter, steps + result)
  }

  spec gap = next.time - (interpreter.last_moved() else next.time)
  spec before = interpreter
  spec count = next.size() / spin.notch
  taken = interpreter.push(event).steps * spin.direction.sign
  spec notch = interpreter.device.notch else spin.notch
  proof a_tiny_wheel_is_kept(spin, before.device, next, gap, interpreter.device)
  prove count >= 1 and count * spin.notch == next.size()
  prove nearest_notches(next.size(), spin.notch) == count
  prove if spin.notches > 0 and before.current_track() is some(held) {
    nearest_notches(held.distance, spin.notch) == spin.notches
  }

  prove if spin.notches > 1 and before.device.source == :wheel {
    interpreter.device.source == :wheel
  }

  prove interpreter.current_track() is some(held)
    and held.direction == spin.direction
    and held.steps == steps + taken
  prove interpreter.current_track()?.distance == spin.notches * spin.notch + next.size()
  proof no_more_notches(
    before.current_track()?.unknown_distance else 0,
    spin.notches,
    spin.notch,
    notch,
  )
  taken
}

// The device sees the first event at rest. A later one can only leap out of a fade if it's merged.
spec fn Spin.may_lead_to(self, before: Device, next: Motion, gap: Duration, after: Device) -> Bool {
  if @notches == 0 { return after == observed_in(before, next, 0s, :at_rest) }
  after == observed_in(before, next, gap, :moving)
    or after == observed_in(before, next, gap, :easing)
    or (after == observed_in(before, next, gap, :interrupted) and next.size() != @notch)
}

proof fn a_tiny_wheel_is_kept(
  spin: Spin,
  before: Device,
  next: Motion,
  gap: Duration,
  after: Device,
) {
  require spin.explains(before) and spin.may_lead_to(before, next, gap, after)
  require could_be_notches(next) and next.size() > 0 and next.size() % spin.notch == 0
  require spin.notches == 0 or gap >= 45ms
  require spin.notches + next.size() / spin.notch <= max_length

  claim spin.after(next).allows(after)
}

proof fn no_more_notches(distance: Length, notches: Length, notch: Notch, coarser: Notch) {
  claim if distance <= notches * notch and coarser >= notch {
    nearest_notches(distance, coarser) <= notches
  }
}

// The spin is the gesture under way, and has all of its steps if it's labeled as the wheel's.
spec fn Spin.is_followed_by(self, interpreter: Interpreter, steps: Int) -> Bool {
  if @notches == 0 { return steps == 0 }
  interpreter.owes(0, @direction)
    and interpreter.last_hint() is none
    and interpreter.current_pace() is some(pace)
    and pace.is_at_least(@notch)
    and interpreter.current_track() is some(held)
    and held.direction == @direction
    and held.distance == @notches * @notch
    and held.steps == steps
    and if held.source == :wheel { steps == @notches } else { steps <= @notches }
}

// The wheel is known, and is either in use or in its opening.
spec fn Spin.explains(self, device: Device) -> Bool {
  if device.notch != @notch or @notch >= 10 * pixel { return false }
  if device.source != :wheel {
    return @notches > 0
      and device.opening_singles() == @singles
      and device.only_suspects_from(@notch * 2, @merged)
  }

  not device.suspects_a_wheel()
    and if @notches == 0 {
      @singles == 0 and @merged == 0
    } else {
      device.is_spinning() or (@notches == 1 and @singles == 1)
    }
}

// So it is, or else a coarser wheel has been recognized in time.
spec fn Spin.allows(self, device: Device) -> Bool {
  @explains(device)
    or (device.turning_notch() is some(coarser)
      and coarser > @notch
      and @singles < 3
      and @merged >= 3)
}

// A notch of 30 pixels or more is only forgotten for another wheel's.
pub fn a_large_notch_is_remembered(edit interpreter: Interpreter, event: Event) -> Bool {
  claim if succeeds { result }

  notch = interpreter.device.notch else return true
  _ = interpreter.push(event)
  notch < 30 * pixel or interpreter.device.notch == notch or interpreter.device.source == :wheel
}

// Whatever was used in between, a known wheel's first notch after a rest is one step.
pub fn a_wheel_is_back_after_a_rest(edit interpreter: Interpreter, event: Event) -> Bool {
  claim if succeeds { result }

  notch = interpreter.device.notch else return true
  next = Motion.from_event(event)
  if not is_one_notch(next, notch) or not follows_rest(interpreter, next) { return true }
  interpreter.push(event).steps == next.direction().sign
    and interpreter.device.turning_notch() == notch
}

// A rest is a silence of over a second and over the pause. `finish` makes one too.
fn follows_rest(interpreter: Interpreter, next: Motion) -> Bool {
  next.time - (interpreter.last_moved() else return true) > max(interpreter.pause, 1s)
}

// A known wheel that cuts into a smooth gesture, on its axis and with notches that are at least
// 45 ms apart, never takes more steps than notches. From its third notch it has taken exactly as
// many.
pub fn a_wheel_is_back_by_its_third_notch(
  edit interpreter: Interpreter,
  direction: Direction,
  events: [Event],
) -> Bool {
  claim if succeeds { result }

  notch = interpreter.device.notch else return true
  touch = interpreter.gesture() else return true
  if touch.source != :smooth or touch.direction.axis != direction.axis { return true }
  if interpreter.device.suspects_a_wheel() { return true }

  var notches: Size = 0, steps = 0
  for event in events {
    // Each notch has either taken its step, or is owed one.
    invariant is_coming_back(interpreter, notch, direction, notches, steps)

    next = Motion.from_event(event)
    if not fits_return(interpreter, notch, direction, notches, next) { break }
    steps += turn_one_notch(edit interpreter, notch, direction, notches, steps, event)
    notches += 1
  }

  if notches < 3 { 0 <= steps <= notches } else { steps == notches }
}

fn is_one_notch(motion: Motion, notch: Notch) -> Bool {
  could_be_notches(motion) and motion.size() == notch
}

fn fits_return(
  interpreter: Interpreter,
  notch: Notch,
  direction: Direction,
  notches: Size,
  next: Motion,
) -> Bool {
  gap = next.time - (interpreter.gesture()?.end else return false)
  is_one_notch(next, notch)
    and next.direction() == direction
    and gap >= 45ms
    and (gap <= interpreter.pause or notches == 0)
}

// This is just a push, which returns its steps in the wheel's direction.
fn turn_one_notch(
  edit interpreter: Interpreter,
  notch: Notch,
  direction: Direction,
  notches: Size,
  steps: Int,
  event: Event,
) -> Int {
  proved require 0 <= steps <= notches
  proved require is_coming_back(interpreter, notch, direction, notches, steps)
  proved require fits_return(interpreter, notch, direction, notches, Motion.from_event(event))

  claim if succeeds { 0 <= steps + result <= notches + 1 }
  claim if succeeds {
    is_coming_back(interpreter, notch, direction, notches + 1, steps + result)
  }

  update = interpreter.push(event)
  prove interpreter.device.notch == notch and interpreter.last_hint() is none
  prove interpreter.device.source == :wheel
    or (interpreter.device.source == :smooth
      and interpreter.device.has_seen_exactly(notches + 1, notch)
      and notches < 2)
  prove interpreter.current_track()?.direction.axis == direction.axis
  prove if interpreter.device.source == :wheel {
    update.steps * direction.sign == notches + 1 - steps
  }

  update.steps * direction.sign
}

// Either the wheel is back and has all of its steps, or it's suspected and is owed the rest.
spec fn is_coming_back(
  interpreter: Interpreter,
  notch: Notch,
  direction: Direction,
  notches: Int,
  steps: Int,
) -> Bool {
  device = interpreter.device
  if interpreter.last_hint() is not none {
    return device.notch == notch and notches == 0 and steps == 0
  }

  if device.source == :wheel { return device.notch == notch and steps == notches }
  device.source == :smooth
    and device.notch == notch
    and interpreter.current_track()?.direction.axis == direction.axis
    and notches < 3
    and if notches == 0 {
      not device.suspects_a_wheel()
    } else {
      device.has_seen_exactly(notches, notch) and interpreter.owes(notches - steps, direction)
    }
}

// In scrolling mode, from a pause until momentum is labeled or a gap reaches 45 ms, every event
// that's labeled smooth leaves its gesture with all the steps that its distance earns. That's in
// any direction, over any number of gestures, and whichever wheel is known.
pub fn a_drag_has_its_steps(edit interpreter: Interpreter, first: Event, rest: [Event]) -> Bool {
  claim if succeeds { result }

  start = Motion.from_event(first)
  if interpreter.mode != :scrolling or start.size() == 0 { return true }

  // A silence that turns out to be a stall isn't a pause.
  is_rested = follows_rest(interpreter, start)
  is_late = start.time - (interpreter.last_moved() else start.time) > interpreter.pause
  was_active = interpreter.gesture() is not none
  opening = interpreter.push(first)
  has_ended = opening.ended is not none and (opening.gesture?.cause else :pause) == :pause
  if not is_rested and not (if was_active { has_ended } else { is_late }) { return true }
  if is_coasting(interpreter) { return true }
  if is_short(interpreter) { return false }

  for event in rest {
    invariant interpreter.mode == :scrolling and not interpreter.may_have_switched
    invariant not is_short(interpreter)

    if event.time - (interpreter.last_moved() else break) >= 45ms { break }
    _ = interpreter.push(event)
    if is_coasting(interpreter) { break }
    if is_short(interpreter) { return false }
  }

  true
}

fn is_coasting(interpreter: Interpreter) -> Bool { interpreter.gesture()?.is_momentum == true }

fn is_short(interpreter: Interpreter) -> Bool {
  held = interpreter.current_track() else return false
  held.source == :smooth and fresh_steps(held) < fresh_distance(held) / interpreter.step_size
}

fn fresh_distance(track: Track) -> Int { track.distance - track.mark.distance }

fn fresh_steps(track: Track) -> Int { track.steps - track.mark.steps }

// Trembling fingers never creep. From any event that begins a gesture or moves it on, its distance
// is the furthest that the events have reached along its axis, whatever they do on the other. That
// lasts until it ends, or they've gone 8 pixels back from there.
pub fn a_gesture_goes_as_far_as_the_fingers(
  edit interpreter: Interpreter,
  first: Event,
  rest: [Event],
) -> Bool {
  claim if succeeds { result }

  before = interpreter.current_track()?.distance
  has_ended = interpreter.push(first).ended is not none
  start = interpreter.current_track() else return true
  if not has_ended and before == start.distance { return true }

  var position: Int = start.distance, furthest: Int = start.distance
  for event in rest {
    invariant interpreter.current_track() is some(held)
      and held.direction == start.direction
      and held.distance == furthest
      and held.slip_to_make_up == furthest - position

    position += Motion.from_event(event).along(start.direction)
    furthest = max(furthest, position)
    if furthest - position >= 8 * pixel { break }
    if not goes_on(edit interpreter, event) { break }
    if interpreter.current_track()?.distance != furthest { return false }
  }

  true
}

// This is just a push, which returns whether the gesture goes on.
fn goes_on(edit interpreter: Interpreter, event: Event) -> Bool {
  claim if succeeds and result and (old interpreter).current_track() is some(before) {
    ahead = Motion.from_event(event).along(before.direction) - before.slip_to_make_up
    interpreter.current_track() is some(after)
      and after.direction == before.direction
      and after.distance == before.distance + max(ahead, 0)
      and after.slip_to_make_up == (-ahead).clamp(0, 8 * pixel)
  }

  interpreter.push(event).ended is none
}

// An event that goes 8 pixels the other way ends the gesture. The new one has just that event's
// distance and at most 8 pixels that were slipped before it, and the steps that those earn.
pub fn a_reversal_starts_afresh(edit interpreter: Interpreter, event: Event) -> Bool {
  claim if succeeds { result }

  before = interpreter.gesture() else return true
  next = Motion.from_event(event)
  if not next.direction().opposes(before.direction) or next.size() < 8 * pixel { return true }
  update = interpreter.push(event)
  after = interpreter.current_track() else return false
  update.ended is not none
    and after.direction == next.direction()
    and next.size() <= after.distance <= next.size() + 8 * pixel
    and has_own_steps(after, interpreter, next)
}

// Events that go the other way end the gesture by the time that they add up to 8 pixels, and until
// then don't move it. The new one has exactly their distance and any slip that came before them, or
// if the last isn't labeled smooth, just its distance. If the last changes the hint, it's read as
// after a pause, so this only says that it ends the gesture.
pub fn a_slow_reversal_starts_afresh(edit interpreter: Interpreter, events: [Event]) -> Bool {
  claim if succeeds { result }

  before = interpreter.current_track() else return true
  var sent = 0
  for event in events {
    invariant 0 <= sent < 8 * pixel
    invariant interpreter.current_track() is some(held)
      and held.direction == before.direction
      and held.distance == before.distance
      and held.slip_toward_reversal == before.slip_toward_reversal + sent

    next = Motion.from_event(event)
    if next.size() == 0 or not next.direction().opposes(before.direction) { break }
    if follows_pause(interpreter, next) { break }
    sent += next.size()
    changes_hint = next.hint != interpreter.last_hint()
    update = interpreter.push(event)
    if changes_hint and update.ended is not none { return true }
    after = interpreter.current_track() else return false
    if update.ended is not none {
      return after.direction == next.direction()
        and after.distance
          == (if after.source == :smooth {
            before.slip_toward_reversal + sent
          } else {
            next.size()
          })
        and has_own_steps(after, interpreter, next)
    }

    if sent >= 8 * pixel or after.distance != before.distance { return false }
  }

  true
}

// Unless it's a wheel's, a new gesture has no step that its distance doesn't earn, and has its
// first one if that's earned. But if hinted momentum begins it, it has no page.
fn has_own_steps(track: Track, interpreter: Interpreter, first: Motion) -> Bool {
  if interpreter.mode == :paging and first.hint == :momentum { return track.steps == 0 }
  earned = fresh_distance(track) / interpreter.step_size
  track.source == :wheel or min(earned, 1) <= track.steps <= earned
}

// In paging mode, a swipe with no hints whose sizes rise and then fall is one gesture, and turns
// one page if it goes a step's distance and none otherwise. The only way out is to be labeled as a
// wheel, and after its first event that only happens if it imitates one. `first` is the event that
// begins the gesture, and the law stops at any event that doesn't fit the shape.
pub fn a_swipe_turns_one_page(edit interpreter: Interpreter, first: Event, rest: [Event]) -> Bool {
  claim if succeeds { result }

  if interpreter.mode != :paging { return true }
  var swipe = begin_swipe(edit interpreter, first) else return true
  begun = interpreter.current_track() else return false
  var pages: Int = begun.steps, distance = fresh_distance(begun)

  for event in rest {
    invariant swipe.is_followed_by(interpreter) and swipe.explains(interpreter.device)
    invariant interpreter.current_track()?.steps == pages
    invariant interpreter.current_track() is some(held) and fresh_distance(held) == distance

    next = Motion.from_event(event)
    if not swipe.fits(next, interpreter.pause) { break }
    before = interpreter.device
    update = continue_swipe(edit interpreter, swipe, event)
    proof only_an_imitation_is_a_wheel(swipe, next, before)
    swipe = swipe.after(next, before, interpreter.device)
    if interpreter.device.source == :wheel { return swipe.has_imitated_wheel }
    if update.ended is not none { return false }
    pages += update.steps * next.direction().sign
    distance += next.size()
  }

  pages == if distance >= interpreter.step_size { 1 } else { 0 }
}

// Movement that starts from rest with at most 25 pixels, isn't labeled as a wheel's, and goes on
// the same way in under 45 ms, is smooth, and can only be suspected of being a known wheel. That
// covers a start inside the dead zone, which comes before the swipe law's first event.
pub fn a_gentle_start_is_smooth(
  edit interpreter: Interpreter,
  first: Event,
  second: Event,
) -> Bool {
  claim if succeeds { result }

  start = Motion.from_event(first)
  next = Motion.from_event(second)
  if not is_opening(interpreter, start, next) or start.size() > 25 * pixel { return true }

  _ = interpreter.push(first)
  if interpreter.device.source == :wheel { return true }
  _ = interpreter.push(second)
  interpreter.device.source == :smooth
    and (not interpreter.device.suspects_a_wheel() or interpreter.device.notch == next.size())
}

// Movement that starts from rest with at most 9 pixels, and then at least doubles in under 45 ms,
// isn't a wheel, whichever was known or suspected, and even if its first event was a notch.
pub fn a_tiny_start_that_doubles_is_no_wheel(
  edit interpreter: Interpreter,
  first: Event,
  second: Event,
) -> Bool {
  claim if succeeds { result }

  start = Motion.from_event(first)
  next = Motion.from_event(second)
  if not is_opening(interpreter, start, next) { return true }
  if start.size() > 9 * pixel or next.size() < start.size() * 2 { return true }

  spec before = interpreter.device
  _ = interpreter.push(first)
  prove interpreter.device == observed_in(before, start, 0s, :at_rest)
  prove interpreter.last_hint() is none and interpreter.last_moved() == start.time
  _ = interpreter.push(second)
  interpreter.device.source != :wheel
}

// Whether these are the first two frames of a movement from rest, with no hints.
fn is_opening(interpreter: Interpreter, start: Motion, next: Motion) -> Bool {
  gap = next.time - start.time
  follows_rest(interpreter, start)
    and start.hint is none
    and next.hint is none
    and min(start.size(), next.size()) > 0
    and next.direction() == start.direction()
    and gap < 45ms
    and gap <= interpreter.pause
}

// What the swipe law knows of a swipe so far.
data Swipe {
  last: Motion,
  has_peaked: Bool = false,
  // Whether its latest event could be a wheel's.
  is_in_doubt: Bool,
  // The wheel that was suspected before it began, for as long as it could still be that wheel.
  suspect: Suspect?,
  // How many single notches there have been, for as long as it could be a tiny wheel's opening.
  singles: Few?,
  has_imitated_wheel: Bool = false,
}

fn Swipe.fits(self, next: Motion, pause: Duration) -> Bool {
  next.hint is none and keeps_shape(@last, @has_peaked, next, pause)
}

// Whether a swipe goes on the same way with no pause, and doesn't rise again once it has fallen.
fn keeps_shape(last: Motion, has_peaked: Bool, next: Motion, pause: Duration) -> Bool {
  next.size() > 0
    and next.direction() == last.direction()
    and next.time - last.time <= pause
    and (next.size() <= last.size() or not has_peaked)
}

// A swipe is in doubt while it's labeled unknown and a new wheel is suspected, and for as long as
// it keeps to its first size, if that's 30 pixels or more. It's in doubt again if it jumps to a
// known wheel's notch or comes to it late, for as long as it keeps to whole notches. It imitates a
// wheel by repeating a size while it's in doubt, though not in under 45 ms after an event of at
// most 25 pixels. It also does by bringing an earlier suspect's third sighting, or a tiny wheel's
// third single notch.
fn Swipe.after(self, next: Motion, before: Device, after: Device) -> Swipe {
  size = next.size()
  is_late = next.time - @last.time >= 45ms
  is_repeat = size == @last.size()
  is_notches = before.notch is some(notch) and is_whole_notches(size, notch)
  has_jumped = before.notch == size and (size - @last.size()).abs() > 3 * pixel
  arrives = has_jumped or (is_late and is_notches)
  lingers = @is_in_doubt and (is_repeat or is_notches)
  is_gentle = @last.size() <= 25 * pixel and not is_late
  is_unknown = after.source == :unknown and after.suspects_a_wheel() and not is_gentle
  suspect = if is_gentle { none } else { @suspect_after(next, before) }
  singles: Few? = if @singles is some(count) and is_late and is_notches {
    if before.notch == size { min(count + 1, 3) } else { count }
  } else {
    none
  }

  imitates = (lingers and is_repeat and not is_gentle) or suspect?.sightings == 3 or singles == 3
  Swipe {
    last: next,
    has_peaked: @has_peaked or size < @last.size(),
    is_in_doubt: is_unknown or (size >= 30 * pixel and (arrives or lingers)),
    suspect,
    singles,
    has_imitated_wheel: @has_imitated_wheel or imitates,
  }
}

// A suspect stands while the swipe sends what that wheel would. If it's labeled unknown, that's any
// multiple of the suspected amount. If it's labeled smooth, it's whole notches of the known wheel,
// and under 45 ms apart only the suspected amount itself, if that's exact and not too soon.
fn Swipe.suspect_after(self, next: Motion, before: Device) -> Suspect? {
  suspect = try @suspect
  size = next.size()
  gap = next.time - @last.time
  is_kept = if before.source == :unknown {
    is_whole_notches(size, suspect.size)
  } else {
    notch = try before.notch
    is_exact = size == suspect.size and size % notch == 0 and (gap >= 25ms or notch >= 90 * pixel)
    size >= 30 * pixel and is_whole_notches(size, notch) and (gap >= 45ms or is_exact)
  }

  if not is_kept or not next.is_straight() { return none }
  if size != suspect.size { return suspect }
  Suspect { size: suspect.size, sightings: min(suspect.sightings + 1, 3) }
}

// Pushes the event, and returns the swipe if it began a gesture that isn't labeled as a wheel's.
fn begin_swipe(edit interpreter: Interpreter, first: Event) -> Swipe? {
  proved require interpreter.mode == :paging

  claim if succeeds and result is some(swipe) { swipe.is_followed_by(interpreter) }
  claim if succeeds and result is some(swipe) { swipe.explains(interpreter.device) }

  next = Motion.from_event(first)
  was_idle = interpreter.gesture() is none
  is_rested = follows_rest(interpreter, next)
  follows_suspect = interpreter.device.suspects_a_wheel()
  update = interpreter.push(first)
  gesture = try update.gesture
  has_begun = (was_idle or update.ended is not none) and gesture.direction == next.direction()
  if next.hint is not none or not has_begun or gesture.source == :wheel { return none }
  is_in_doubt = gesture.source == :unknown or next.size() >= 30 * pixel
  singles = interpreter.device.opening_singles().map(count => if is_rested { 0 } else { count })
  suspect = if follows_suspect { interpreter.device.suspect() } else { none }
  Swipe { last: next, is_in_doubt, suspect, singles }
}

// This is just a push. Its clauses carry the proof from one event to the next.
fn continue_swipe(edit interpreter: Interpreter, swipe: Swipe, event: Event) -> Update {
  spec next = Motion.from_event(event)

  proved require swipe.is_followed_by(interpreter)
  proved require swipe.fits(next, interpreter.pause)

  claim if succeeds {
    interpreter.device == observed(old interpreter.device, swipe.last, next)
  }

  claim if succeeds and interpreter.device.source != :wheel {
    result.ended is none
      and swipe.after(next, old interpreter.device, interpreter.device).is_followed_by(interpreter)
  }

  claim if succeeds
      and interpreter.device.source != :wheel
      and (old interpreter).current_track() is some(before)
      and interpreter.current_track() is some(after) {
    after.steps == before.steps + result.steps * next.direction().sign
      and after.distance == before.distance + next.size()
      and after.mark == before.mark
  }

  interpreter.push(event)
}

fn observed(device: Device, last: Motion, next: Motion) -> Device {
  observed_in(device, next, next.time - last.time, continuing(last, next.size()))
}

fn observed_in(device: Device, next: Motion, gap: Duration, context: Context) -> Device {
  var after = copy device
  after.weigh(Evidence { size: next.size(), is_straight: next.is_straight(), gap, context })
  after
}

proof fn only_an_imitation_is_a_wheel(swipe: Swipe, next: Motion, before: Device) {
  require next.hint is none and before.source != :wheel and swipe.explains(before)
  require next.size() <= swipe.last.size() or not swipe.has_peaked

  claim swipe.after(next, before, observed(before, swipe.last, next))
    .explains(observed(before, swipe.last, next))
}

spec fn Swipe.is_followed_by(self, interpreter: Interpreter) -> Bool {
  @last.hint is none
    and interpreter.device.source != :wheel
    and is_swiping(interpreter, @last, @has_peaked)
}

// The swipe is the gesture under way, has the page that it has earned, and doesn't look like the
// start of a push.
spec fn is_swiping(interpreter: Interpreter, last: Motion, has_peaked: Bool) -> Bool {
  interpreter.mode == :paging
    and interpreter.is_following(last)
    and (has_peaked or interpreter.has_never_slowed())
    and interpreter.current_track() is some(held)
    and held.slip_to_make_up == 0
    and held.mark.steps == 0
    and held.steps == if fresh_distance(held) >= interpreter.step_size { 1 } else { 0 }
}

// Until it imitates a wheel, the device only suspects one while the swipe is in doubt, and is short
// of the evidence to recognize it.
spec fn Swipe.explains(self, device: Device) -> Bool {
  @has_imitated_wheel
    or (device.source != :wheel
      and (@is_in_doubt or not device.suspects_a_wheel())
      and device.suspects_from(@last)
      and (device.opening_singles() is none or device.opening_singles() == @singles)
      and (device.needs_a_repeat(@last, @has_peaked)
        or (device.suspect() == @suspect and @suspect?.sightings != 3)))
}

// A fresh swipe ends the gesture, however long after the fade or the landing it comes, and whatever
// comes between. `earlier` and `slow` are any two events in a row of one smooth gesture, where the
// second is labeled as momentum or is the fingers' landing. Any two later events in a row that have
// 8 pixels, and are half as large and fast again as that, have begun a new gesture by the second.
// That's unless the second is hinted momentum, which is never a push. In paging mode, the swipe law
// then gives that its own page.
pub fn a_push_begins_a_gesture(
  edit interpreter: Interpreter,
  earlier: Event,
  slow: Event,
  rest: [Event],
) -> Bool {
  claim if succeeds { result }

  first = carry_on(edit interpreter, earlier) else return true
  (base, slow_stride) = slow_down(edit interpreter, first, slow) else return true
  var last = slow_stride
  for event in rest {
    invariant is_watching(interpreter, base, last)

    next = Motion.from_event(event)
    gesture = interpreter.gesture() else return false
    if next.size() == 0 or next.direction().opposes(gesture.direction) { break }
    stride = Stride.new(next, gesture.end)
    if ends_gesture(edit interpreter, base, last, event) { return true }
    if last.outruns(base) and stride.outruns(base) and next.hint != :momentum { return false }
    last = stride
  }

  true
}

// This is just a push, which returns whether it ended the gesture.
fn ends_gesture(edit interpreter: Interpreter, base: Stride, last: Stride, event: Event) -> Bool {
  spec next = Motion.from_event(event)
  spec stride = Stride.new(next, (old interpreter).last_moved() else next.time)

  proved require is_watching(interpreter, base, last) and next.size() > 0
  proved require interpreter.current_track() is some(held)
    and not next.direction().opposes(held.direction)

  claim if succeeds and not result { is_watching(interpreter, base, stride) }
  claim if succeeds and last.outruns(base) and stride.outruns(base) {
    result or next.hint == :momentum
  }

  interpreter.push(event).ended is not none
}

// An event's size, and its speed in millionths of a pixel each millisecond.
data Stride { gap: Duration, size: Length, speed: Length }

fn Stride.new(motion: Motion, after: Duration) -> Stride {
  gap = motion.time - after
  Stride { gap, size: motion.size(), speed: motion.size() * 1000 / max(gap, 1ms).micros() }
}

fn Stride.outruns(self, base: Stride) -> Bool {
  @size >= 8 * pixel and @size * 2 >= base.size * 3 and @speed * 2 >= base.speed * 3
}

// Pushes the event. If it fits the law, returns the stride that a push has to outrun, and its own.
fn slow_down(edit interpreter: Interpreter, first: Stride, slow: Event) -> (Stride, Stride)? {
  proved require first.is_latest(interpreter)

  claim if succeeds and result is some((base, last)) { is_watching(interpreter, base, last) }

  second = try carry_on(edit interpreter, slow)
  gesture = try interpreter.gesture()
  has_landed = second.gap >= max(30ms, first.gap * 2)
    and second.size * 3 <= first.size
    and second.speed * 4 <= first.speed
  if gesture.source != :smooth { return none }
  if has_landed { return (second, second) }
  if not gesture.is_momentum { return none }
  (
    Stride { ..second, size: max(first.size, second.size), speed: max(first.speed, second.speed) },
    second,
  )
}

// Pushes the event, and returns its stride if it moved and didn't end the gesture under way.
fn carry_on(edit interpreter: Interpreter, event: Event) -> Stride? {
  claim if succeeds and result is some(taken) { taken.is_latest(interpreter) }

  stride = Stride.new(Motion.from_event(event), try interpreter.gesture()?.end)
  if interpreter.push(event).ended is none and stride.size > 0 { stride } else { none }
}

spec fn Stride.is_latest(self, interpreter: Interpreter) -> Bool {
  interpreter.current_pace() is some(pace) and pace.is_at(@size, @speed, @gap)
}

spec fn is_watching(interpreter: Interpreter, base: Stride, last: Stride) -> Bool {
  interpreter.current_track()?.source == :smooth
    and last.is_latest(interpreter)
    and interpreter.current_pace() is some(pace)
    and pace.has_slowed_to(base.size, base.speed)
}

// A hinted event gets its hint's label, and teaches nothing about the notch size. A wheel's is in a
// gesture that goes its own way, however small it is. The others put off no steps in scrolling
// mode, and momentum is never a push.
pub fn a_hint_is_believed(edit interpreter: Interpreter, event: Event) -> Bool {
  claim if succeeds { result }

  hint = event.hint else return true
  device = interpreter.device
  was_idle = interpreter.gesture() is none
  next = Motion.from_event(event)
  update = interpreter.push(event)
  if interpreter.device != device { return false }
  if next.size() == 0 { return update.steps == 0 }

  // A tremor goes from at most one edge of the dead zone to the other.
  gesture = update.gesture else return hint is not :wheel(_) and next.size() < 6 * pixel
  if hint is :wheel(_) {
    return gesture.source == :wheel and gesture.direction == next.direction()
  }

  if gesture.source != :smooth { return false }
  if interpreter.mode == :scrolling and is_short(interpreter) { return false }
  has_begun = was_idle or update.ended is not none
  hint == :touchpad or (gesture.is_momentum and not (has_begun and gesture.cause == :push))
}

type Call = push(Event) | tick(Duration) | change(Mode, F64)

fn make(edit interpreter: Interpreter, call: Call) -> Update {
  match call {
    :push(event) => interpreter.push(event)
    :tick(now) => Update { ended: interpreter.tick(now) }
    :change(mode, step_size) => {
      interpreter.change_settings(mode, step_size)
      Update {}
    }
  }
}

// After each of its events, a hinted wheel that's turned one way has taken a step for each full 120
// of its counts and of what was left before. Any ticks, changes of settings and other events may
// come between, until a gesture goes another way.
pub fn a_hinted_wheel_steps_by_its_counts(
  edit interpreter: Interpreter,
  direction: Direction,
  calls: [Call],
) -> Bool {
  claim if succeeds { result }

  var counts: Int = interpreter.remainder.toward(direction), steps = 0
  for call in calls {
    invariant steps >= 0 and counts == steps * 120 + interpreter.remainder.toward(direction)

    taken = make(edit interpreter, call).steps * direction.sign
    :push(event) = call else continue
    next = Motion.from_event(event)
    if next.size() == 0 { continue }
    if event.hint is some(:wheel(count)) {
      if next.direction() != direction { break }
      counts += count
      steps += taken
      if steps != counts / 120 { return false }
    } else if interpreter.gesture() is some(gesture) and gesture.direction != direction {
      break
    }
  }

  true
}

// Nothing is left of those counts after a finish, or once a gesture has gone another way.
pub fn a_remainder_is_dropped(
  edit interpreter: Interpreter,
  direction: Direction,
  event: Event?,
) -> Bool {
  claim if succeeds { result }

  if event is some(sent) {
    gesture = interpreter.push(sent).gesture else return true
    if gesture.direction == direction or Motion.from_event(sent).size() == 0 { return true }
  } else {
    _ = interpreter.finish()
  }

  interpreter.remainder.toward(direction) == 0
}

// In paging mode, any run of hinted momentum turns at most one page. That's the page of the gesture
// that was under way, if it has none yet and isn't a wheel's, and no later gesture has one. Any
// ticks, empty events, hinted wheel events and changes of settings may come between, even to
// scrolling mode and back.
pub fn momentum_turns_no_second_page(edit interpreter: Interpreter, calls: [Call]) -> Bool {
  claim if succeeds { result }

  var is_page_due = lacks_page(interpreter)
  for call in calls {
    invariant is_page_due or not lacks_page(interpreter) or interpreter.is_in_tail()

    update = make(edit interpreter, call)
    if update.ended is not none { is_page_due = false }
    :push(event) = call else continue
    if event.hint == :momentum {
      if update.steps == 0 or interpreter.mode != :paging { continue }
      if not is_page_due or update.steps.abs() > 1 { return false }
      is_page_due = false
    } else if event.hint is not some(:wheel(_)) and Motion.from_event(event).size() > 0 {
      break
    }
  }

  true
}

fn lacks_page(interpreter: Interpreter) -> Bool {
  interpreter.current_track() is some(held)
    and held.source != :wheel
    and held.pages(interpreter.mode) == 0
}

// Hinted momentum that goes the gesture's way carries it on, at any size, unless that's a wheel's
// or a tick would have ended it. It completes the page, unless the gesture is only a tail.
pub fn momentum_carries_a_gesture_on(edit interpreter: Interpreter, event: Event) -> Bool {
  claim if succeeds { result }
  claim if succeeds
      and (old interpreter).current_track() is not none
      and not interpreter.is_in_tail()
      and event.hint == :momentum
      and Motion.from_event(event).size() > 0
      and interpreter.current_track() is some(after) {
    fresh_steps(after) > 0
      or fresh_distance(after) < interpreter.step_size
      or (interpreter.mode == :paging and after.mark.pages > 0)
  }

  next = Motion.from_event(event)
  var ticked = copy interpreter
  _ = ticked.tick(event.time)
  update = interpreter.push(event)
  before = ticked.current_track() else return true
  if event.hint != :momentum or next.size() == 0 { return true }
  if before.source == :wheel or next.direction() != before.direction { return true }
  update.ended is none
    and interpreter.current_track()?.distance
      == before.distance + max(next.size() - before.slip_to_make_up, 0)
}

// A gesture is only a tail if hinted momentum began it.
pub fn a_tail_begins_with_momentum(edit interpreter: Interpreter, event: Event) -> Update {
  claim if succeeds and interpreter.is_in_tail() {
    has_begun = (old interpreter).gesture() is none or result.ended is not none
    if has_begun { event.hint == :momentum } else { (old interpreter).is_in_tail() }
  }

  interpreter.push(event)
}

// In paging mode, a swipe that's hinted as a touchpad's, and whose sizes rise and then fall, is one
// gesture. It turns one page if it goes a step's distance and none otherwise, whatever it imitates.
pub fn a_hinted_swipe_turns_one_page(
  edit interpreter: Interpreter,
  first: Event,
  rest: [Event],
) -> Bool {
  claim if succeeds { result }

  if interpreter.mode != :paging or first.hint != :touchpad { return true }
  var last = begin_hinted_swipe(edit interpreter, first) else return true
  begun = interpreter.current_track() else return false
  var pages: Int = begun.steps, distance = fresh_distance(begun), has_peaked = false

  for event in rest {
    // The swipe is still the gesture under way, and has the page that it has earned.
    invariant last.hint == :touchpad and is_swiping(interpreter, last, has_peaked)
    invariant interpreter.current_track()?.steps == pages
    invariant interpreter.current_track() is some(held) and fresh_distance(held) == distance

    next = Motion.from_event(event)
    if event.hint != :touchpad or not keeps_shape(last, has_peaked, next, interpreter.pause) {
      break
    }

    update = continue_hinted_swipe(edit interpreter, last, has_peaked, event)
    if update.ended is not none { return false }
    pages += update.steps * next.direction().sign
    distance += next.size()
    has_peaked = has_peaked or next.size() < last.size()
    last = next
  }

  pages == if distance >= interpreter.step_size { 1 } else { 0 }
}

// Pushes the event, and returns its motion if it began a gesture that goes its way.
fn begin_hinted_swipe(edit interpreter: Interpreter, first: Event) -> Motion? {
  proved require interpreter.mode == :paging and first.hint == :touchpad

  claim if succeeds and result is some(last) {
    last.hint == :touchpad and is_swiping(interpreter, last, false)
  }

  next = Motion.from_event(first)
  was_idle = interpreter.gesture() is none
  update = interpreter.push(first)
  gesture = try update.gesture
  has_begun = (was_idle or update.ended is not none) and gesture.direction == next.direction()
  if not has_begun { return none }
  next
}

// This is just a push.
fn continue_hinted_swipe(
  edit interpreter: Interpreter,
  last: Motion,
  has_peaked: Bool,
  event: Event,
) -> Update {
  spec next = Motion.from_event(event)

  proved require last.hint == :touchpad and is_swiping(interpreter, last, has_peaked)
  proved require event.hint == :touchpad and keeps_shape(last, has_peaked, next, interpreter.pause)

  claim if succeeds {
    result.ended is none and is_swiping(interpreter, next, has_peaked or next.size() < last.size())
  }

  claim if succeeds
      and (old interpreter).current_track() is some(before)
      and interpreter.current_track() is some(after) {
    after.steps == before.steps + result.steps * next.direction().sign
      and after.distance == before.distance + next.size()
      and after.mark == before.mark
  }

  interpreter.push(event)
}

// A change of settings is refused just if a new interpreter's would be, and otherwise gives the
// mode and step size that that would have. One to the settings in force changes nothing.
pub fn a_change_is_checked_as_at_the_start(
  edit interpreter: Interpreter,
  mode: Mode,
  step_size: F64,
) -> Bool {
  claim result
  claim if interpreter.mode == old interpreter.mode
      and interpreter.step_size == old interpreter.step_size {
    identical(interpreter, old interpreter)
  }

  started = Interpreter.new(Options { mode, step_size }) catch expected {
    interpreter.change_settings(mode, step_size) catch refusal { return refusal == expected }
    return false
  }

  interpreter.change_settings(mode, step_size) catch _ { return false }
  interpreter.mode == mode and interpreter.step_size == started.step_size
}

// A change keeps the gesture under way, all that's known or suspected of the wheel, a hinted
// wheel's counts, the pause, and the time that the next event can't be older than.
pub fn a_change_keeps_the_rest(edit interpreter: Interpreter, mode: Mode, step_size: F64) {
  spec before = old interpreter

  claim identical(interpreter.gesture(), before.gesture())
  claim interpreter.device == before.device and interpreter.remainder == before.remainder
  claim interpreter.pause == before.pause and interpreter.last_moved() == before.last_moved()

  interpreter.change_settings(mode, step_size)
}

// A tick that wouldn't have ended the gesture doesn't after a change.
pub fn a_change_ends_no_gesture_sooner(
  edit interpreter: Interpreter,
  mode: Mode,
  step_size: F64,
  now: Duration,
) -> Bool {
  claim if succeeds { result }

  var unchanged = copy interpreter
  interpreter.change_settings(mode, step_size)
  interpreter.tick(now) is none or unchanged.tick(now) is not none
}

// A gesture takes at most one step in paging mode, however often the settings change, unless it's
// labeled as a wheel's.
pub fn no_change_turns_a_second_page(edit interpreter: Interpreter, calls: [Call]) -> Bool {
  claim if succeeds { result }

  if interpreter.gesture() is not none { return true }
  var pages = 0
  for call in calls {
    invariant pages == interpreter.pages()

    update = count_pages(edit interpreter, call)
    if update.ended is not none { pages = 0 }
    if interpreter.mode == :paging { pages += update.steps.abs() }
    if pages > 1 and interpreter.gesture()?.source != :wheel { return false }
  }

  true
}

// This is just the call.
fn count_pages(edit interpreter: Interpreter, call: Call) -> Update {
  claim if succeeds {
    before = if result.ended is none { (old interpreter).pages() } else { 0 }
    interpreter.pages() == before + if interpreter.mode == :paging { result.steps.abs() } else { 0 }
  }

  :push(event) = call else return make(edit interpreter, call)
  count_steps(edit interpreter, event)
}

// This is just a push.
fn count_steps(edit interpreter: Interpreter, event: Event) -> Update {
  claim interpreter.mode == old interpreter.mode
  claim if succeeds and interpreter.current_track() is none {
    result.steps == 0 and (result.ended is not none or (old interpreter).current_track() is none)
  }

  claim if succeeds and interpreter.current_track() is some(after) {
    if result.ended is none and (old interpreter).current_track() is some(before) {
      after.mark == Mark { ..before.mark, stale_slip: after.mark.stale_slip }
        and after.steps == before.steps + result.steps.abs()
    } else {
      after.mark.steps == 0 and after.steps == result.steps.abs()
    }
  } by {
    unfold Interpreter.push
  }

  interpreter.push(event)
}

// Changes the settings, and returns whether they're new.
fn alter(edit interpreter: Interpreter, mode: Mode, step_size: F64) -> Bool {
  before = (interpreter.mode, interpreter.step_size)
  interpreter.change_settings(mode, step_size)
  (interpreter.mode, interpreter.step_size) != before
}

// After a change, the gesture under way takes no smooth step that its distance from there doesn't
// earn. In scrolling mode it takes them all, unless it's unknown or may be a wheel coming back. In
// paging mode it turns its page at the first, unless it has had one, is only a tail, or may be
// starting a push.
pub fn a_gesture_is_counted_afresh(
  edit interpreter: Interpreter,
  mode: Mode,
  step_size: F64,
  events: [Event],
) -> Bool {
  claim if succeeds { result }

  start = interpreter.current_track() else return true
  pages = start.pages(interpreter.mode)
  if not alter(edit interpreter, mode, step_size) { return true }
  for event in events {
    invariant interpreter.mode == mode and is_counted_from(interpreter, start, pages)

    if not count_event(edit interpreter, start, pages, event) { break }
    if Motion.from_event(event).size() == 0 { continue }
    held = interpreter.current_track() else return false
    taken = held.steps - start.steps
    earned = (held.distance - start.distance) / interpreter.step_size
    due = if mode == :scrolling { earned } else if pages > 0 { 0 } else { min(earned, 1) }
    if taken > due or (taken < due and not may_wait(interpreter)) { return false }
  }

  true
}

// This is just a push, which returns whether the gesture goes on with no wheel's label.
fn count_event(edit interpreter: Interpreter, start: Track, pages: Int, event: Event) -> Bool {
  proved require is_counted_from(interpreter, start, pages)

  claim interpreter.mode == old interpreter.mode
  claim if succeeds and result { is_counted_from(interpreter, start, pages) }
  claim if succeeds
      and result
      and Motion.from_event(event).size() > 0
      and interpreter.current_track() is some(held) {
    may_wait(interpreter) or fresh_steps(held) == steps_due(held, interpreter)
  }

  spec before = interpreter.current_track()
  update = interpreter.push(event)
  prove if update.ended is none and before is some(earlier) {
    interpreter.current_track() is some(held)
      and held.mark == Mark { ..earlier.mark, stale_slip: held.mark.stale_slip }
      and held.distance >= earlier.distance
      and held.source == update.gesture?.source
  } by {
    unfold Interpreter.push
  }

  update.ended is none and update.gesture?.source != :wheel
}

fn may_wait(interpreter: Interpreter) -> Bool {
  if interpreter.mode == :paging {
    if interpreter.last_hint() == :momentum { return interpreter.is_in_tail() }
    return interpreter.current_pace()?.is_surging() == true
  }

  interpreter.last_hint() is none
    and (interpreter.device.source == :unknown or interpreter.device.returning_notch() is not none)
}

spec fn steps_due(held: Track, interpreter: Interpreter) -> Int {
  earned = fresh_distance(held) / interpreter.step_size
  if interpreter.mode == :scrolling {
    earned
  } else if held.mark.pages > 0 {
    0
  } else {
    min(earned, 1)
  }
}

spec fn is_counted_from(interpreter: Interpreter, start: Track, pages: Int) -> Bool {
  interpreter.current_track() is some(held)
    and held.mark.distance == start.distance
    and held.mark.steps == start.steps
    and held.mark.pages == pages
    and fresh_distance(held) >= 0
    and fresh_steps(held) <= steps_due(held, interpreter)
}

// A change never makes a drag jump. From there on, over any number of gestures, the steps that
// aren't a wheel's come to no more than the events since have sent, at a step size each.
pub fn no_change_makes_a_jump(
  edit interpreter: Interpreter,
  mode: Mode,
  step_size: F64,
  events: [Event],
) -> Bool {
  claim if succeeds { result }

  if not alter(edit interpreter, mode, step_size) { return true }
  var unspent = 0
  for event in events {
    invariant 0 <= interpreter.unspent() <= unspent

    unspent += Motion.from_event(event).size()
    unspent -= smooth_steps(edit interpreter, event) * interpreter.step_size
    if unspent < 0 { return false }
  }

  true
}

// This is just a push, which returns how many steps it took, unless they're a wheel's.
fn smooth_steps(edit interpreter: Interpreter, event: Event) -> Int {
  claim if succeeds {
    interpreter.unspent() + result * interpreter.step_size
      <= (old interpreter).unspent() + Motion.from_event(event).size()
  }

  update = interpreter.push(event)
  if update.gesture?.source == :wheel { 0 } else { update.steps.abs() }
}

// Only a change moves a gesture's mark. A new gesture's is at zero, unless a change came during the
// tremor or the slip that led up to it. So with no change, every mark is at zero.
pub fn only_a_change_leaves_a_mark(edit interpreter: Interpreter, event: Event) -> Bool {
  claim if succeeds { result }

  before = interpreter.current_track()
  was_stale = interpreter.has_stale_lead()
  update = interpreter.push(event)
  if interpreter.has_stale_lead() and not was_stale { return false }
  mark = interpreter.current_track()?.mark else return true
  if update.ended is none and before is some(held) {
    return mark == Mark { ..held.mark, stale_slip: mark.stale_slip }
  }

  if was_stale { mark.steps == 0 and mark.distance <= 8 * pixel } else { mark == Mark {} }
}
