// One swipe, one page.

part of proved

// In paging mode, a swipe with no hints whose sizes rise and then fall is one gesture, and turns
// one page if it goes a step's distance and none otherwise. The only way out is to be labeled as a
// wheel, and after its first event that only happens if it imitates one. `first` is the event that
// begins the gesture, and the law stops at any event that doesn't fit the shape.
pub fn a_swipe_turns_one_page(edit interpreter: Interpreter, first: Event, rest: [Event]) -> Bool {
  claim if succeeds { result }

  if interpreter.mode != :paging { return true }
  var swipe = begin_swipe(edit interpreter, first) else return true
  begun = interpreter.current_track() else return false
  var pages: Int = begun.steps, distance = fresh_distance(begun)

  for event in rest {
    invariant swipe.is_followed_by(interpreter) and swipe.explains(interpreter.device)
    invariant interpreter.current_track()?.steps == pages
    invariant interpreter.current_track() is some(held) and fresh_distance(held) == distance

    next = Motion.from_event(event)
    if not swipe.fits(next, interpreter.pause) { break }
    before = interpreter.device
    update = continue_swipe(edit interpreter, swipe, event)
    proof only_an_imitation_is_a_wheel(swipe, next, before)
    swipe = swipe.after(next, before, interpreter.device)
    if interpreter.device.source == :wheel { return swipe.has_imitated_wheel }
    if update.ended is not none { return false }
    pages += update.steps * next.direction().sign
    distance += next.size()
  }

  pages == if distance >= interpreter.step_size { 1 } else { 0 }
}

// In paging mode, a swipe that's hinted as a touchpad's, and whose sizes rise and then fall, is one
// gesture. It turns one page if it goes a step's distance and none otherwise, whatever it imitates.
pub fn a_hinted_swipe_turns_one_page(
  edit interpreter: Interpreter,
  first: Event,
  rest: [Event],
) -> Bool {
  claim if succeeds { result }

  if interpreter.mode != :paging or first.hint != :touchpad { return true }
  var last = begin_hinted_swipe(edit interpreter, first) else return true
  begun = interpreter.current_track() else return false
  var pages: Int = begun.steps, distance = fresh_distance(begun), has_peaked = false

  for event in rest {
    // The swipe is still the gesture under way, and has the page that it has earned.
    invariant last.hint == :touchpad and is_swiping(interpreter, last, has_peaked)
    invariant interpreter.current_track()?.steps == pages
    invariant interpreter.current_track() is some(held) and fresh_distance(held) == distance

    next = Motion.from_event(event)
    if event.hint != :touchpad or not keeps_shape(last, has_peaked, next, interpreter.pause) {
      break
    }

    update = continue_hinted_swipe(edit interpreter, last, has_peaked, event)
    if update.ended is not none { return false }
    pages += update.steps * next.direction().sign
    distance += next.size()
    has_peaked = has_peaked or next.size() < last.size()
    last = next
  }

  pages == if distance >= interpreter.step_size { 1 } else { 0 }
}

// Movement that starts from rest with at most 25 pixels, isn't labeled as a wheel's, and goes on
// the same way in under 45 ms, is smooth, and can only be suspected of being a known wheel. That
// covers a start inside the dead zone, which comes before the swipe law's first event.
pub fn a_gentle_start_is_smooth(
  edit interpreter: Interpreter,
  first: Event,
  second: Event,
) -> Bool {
  claim if succeeds { result }

  start = Motion.from_event(first)
  next = Motion.from_event(second)
  if not is_opening(interpreter, start, next) or start.size() > 25 * pixel { return true }

  _ = interpreter.push(first)
  if interpreter.device.source == :wheel { return true }
  _ = interpreter.push(second)
  interpreter.device.source == :smooth
    and (not interpreter.device.suspects_a_wheel() or interpreter.device.notch == next.size())
}

// Movement that starts from rest with at most 9 pixels, and then at least doubles in under 45 ms,
// isn't a wheel, whichever was known or suspected, and even if its first event was a notch.
pub fn a_tiny_start_that_doubles_is_no_wheel(
  edit interpreter: Interpreter,
  first: Event,
  second: Event,
) -> Bool {
  claim if succeeds { result }

  start = Motion.from_event(first)
  next = Motion.from_event(second)
  if not is_opening(interpreter, start, next) { return true }
  if start.size() > 9 * pixel or next.size() < start.size() * 2 { return true }

  spec before = interpreter.device
  _ = interpreter.push(first)
  prove interpreter.device == device_after(before, start, 0s, :at_rest)
  prove interpreter.last_hint() is none and interpreter.last_moved() == start.time
  _ = interpreter.push(second)
  interpreter.device.source != :wheel
}

// ---- The terms that these laws use. Read them as part of the laws.

// Pushes the event, and returns the swipe if it began a gesture that isn't labeled as a wheel's.
fn begin_swipe(edit interpreter: Interpreter, first: Event) -> Swipe? {
  proved require interpreter.mode == :paging

  claim if succeeds and result is some(swipe) { swipe.is_followed_by(interpreter) }
  claim if succeeds and result is some(swipe) { swipe.explains(interpreter.device) }

  next = Motion.from_event(first)
  was_idle = interpreter.gesture() is none
  is_rested = follows_rest(interpreter, next)
  follows_suspect = interpreter.device.suspects_a_wheel()
  update = interpreter.push(first)
  gesture = try update.gesture
  has_begun = (was_idle or update.ended is not none) and gesture.direction == next.direction()
  if next.hint is not none or not has_begun or gesture.source == :wheel { return none }
  is_in_doubt = gesture.source == :unknown or next.size() >= 30 * pixel
  singles = interpreter.device.opening_singles().map(count => if is_rested { 0 } else { count })
  suspect = if follows_suspect { interpreter.device.suspect() } else { none }
  Swipe { last: next, is_in_doubt, suspect, singles }
}

// Pushes the event, and returns its motion if it began a gesture that goes its way.
fn begin_hinted_swipe(edit interpreter: Interpreter, first: Event) -> Motion? {
  proved require interpreter.mode == :paging and first.hint == :touchpad

  claim if succeeds and result is some(last) {
    last.hint == :touchpad and is_swiping(interpreter, last, false)
  }

  next = Motion.from_event(first)
  was_idle = interpreter.gesture() is none
  update = interpreter.push(first)
  gesture = try update.gesture
  has_begun = (was_idle or update.ended is not none) and gesture.direction == next.direction()
  if not has_begun { return none }
  next
}

// What the swipe law knows of a swipe so far.
data Swipe {
  last: Motion,
  has_peaked: Bool = false,
  // Whether its latest event could be a wheel's.
  is_in_doubt: Bool,
  // The wheel that was suspected before it began, for as long as it could still be that wheel.
  suspect: Suspect?,
  // How many single notches there have been, for as long as it could be a tiny wheel's opening.
  singles: Few?,
  has_imitated_wheel: Bool = false,
}

fn Swipe.fits(self, next: Motion, pause: Duration) -> Bool {
  next.hint is none and keeps_shape(@last, @has_peaked, next, pause)
}

// Whether a swipe goes on the same way with no pause, and doesn't rise again once it has fallen.
fn keeps_shape(last: Motion, has_peaked: Bool, next: Motion, pause: Duration) -> Bool {
  next.size() > 0
    and next.direction() == last.direction()
    and next.time - last.time <= pause
    and (next.size() <= last.size() or not has_peaked)
}

// A swipe is in doubt while it's labeled unknown and a new wheel is suspected, and for as long as
// it keeps to its first size, if that's 30 pixels or more. It's in doubt again if it jumps to a
// known wheel's notch or comes to it late, for as long as it keeps to whole notches. It imitates a
// wheel by repeating a size while it's in doubt, though not in under 45 ms after an event of at
// most 25 pixels. It also does by bringing an earlier suspect's third sighting, or a tiny wheel's
// third single notch.
fn Swipe.after(self, next: Motion, before: Device, after: Device) -> Swipe {
  size = next.size()
  is_late = next.time - @last.time >= 45ms
  is_repeat = size == @last.size()
  is_notches = before.notch is some(notch) and is_whole_notches(size, notch)
  has_jumped = before.notch == size and (size - @last.size()).abs() > 3 * pixel
  arrives = has_jumped or (is_late and is_notches)
  lingers = @is_in_doubt and (is_repeat or is_notches)
  is_gentle = @last.size() <= 25 * pixel and not is_late
  is_unknown = after.source == :unknown and after.suspects_a_wheel() and not is_gentle
  suspect = if is_gentle { none } else { @suspect_after(next, before) }
  singles: Few? = if @singles is some(count) and is_late and is_notches {
    if before.notch == size { min(count + 1, 3) } else { count }
  } else {
    none
  }

  imitates = (lingers and is_repeat and not is_gentle) or suspect?.sightings == 3 or singles == 3
  Swipe {
    last: next,
    has_peaked: @has_peaked or size < @last.size(),
    is_in_doubt: is_unknown or (size >= 30 * pixel and (arrives or lingers)),
    suspect,
    singles,
    has_imitated_wheel: @has_imitated_wheel or imitates,
  }
}

// A suspect stands while the swipe sends what that wheel would. If it's labeled unknown, that's any
// multiple of the suspected amount. If it's labeled smooth, it's whole notches of the known wheel,
// and under 45 ms apart only the suspected amount itself, if that's exact and not too soon.
fn Swipe.suspect_after(self, next: Motion, before: Device) -> Suspect? {
  suspect = try @suspect
  size = next.size()
  gap = next.time - @last.time
  is_kept = if before.source == :unknown {
    is_whole_notches(size, suspect.size)
  } else {
    notch = try before.notch
    is_exact = size == suspect.size and size % notch == 0 and (gap >= 25ms or notch >= 90 * pixel)
    size >= 30 * pixel and is_whole_notches(size, notch) and (gap >= 45ms or is_exact)
  }

  if not is_kept or not next.is_straight() { return none }
  if size != suspect.size { return suspect }
  Suspect { size: suspect.size, sightings: min(suspect.sightings + 1, 3) }
}

// Whether these are the first two frames of a movement from rest, with no hints.
fn is_opening(interpreter: Interpreter, start: Motion, next: Motion) -> Bool {
  gap = next.time - start.time
  follows_rest(interpreter, start)
    and start.hint is none
    and next.hint is none
    and min(start.size(), next.size()) > 0
    and next.direction() == start.direction()
    and gap < 45ms
    and gap <= interpreter.pause
}

// ---- The proofs, which add nothing to what the laws say.

// This is just a push. Its clauses carry the proof from one event to the next.
fn continue_swipe(edit interpreter: Interpreter, swipe: Swipe, event: Event) -> Update {
  spec next = Motion.from_event(event)

  proved require swipe.is_followed_by(interpreter)
  proved require swipe.fits(next, interpreter.pause)

  claim if succeeds {
    interpreter.device == observed(old interpreter.device, swipe.last, next)
  }

  claim if succeeds and interpreter.device.source != :wheel {
    result.ended is none
      and swipe.after(next, old interpreter.device, interpreter.device).is_followed_by(interpreter)
  }

  claim if succeeds
      and interpreter.device.source != :wheel
      and (old interpreter).current_track() is some(before)
      and interpreter.current_track() is some(after) {
    after.steps == before.steps + result.steps * next.direction().sign
      and after.distance == before.distance + next.size()
      and after.mark == before.mark
  }

  interpreter.push(event)
}

// This is just a push.
fn continue_hinted_swipe(
  edit interpreter: Interpreter,
  last: Motion,
  has_peaked: Bool,
  event: Event,
) -> Update {
  spec next = Motion.from_event(event)

  proved require last.hint == :touchpad and is_swiping(interpreter, last, has_peaked)
  proved require event.hint == :touchpad and keeps_shape(last, has_peaked, next, interpreter.pause)

  claim if succeeds {
    result.ended is none and is_swiping(interpreter, next, has_peaked or next.size() < last.size())
  }

  claim if succeeds
      and (old interpreter).current_track() is some(before)
      and interpreter.current_track() is some(after) {
    after.steps == before.steps + result.steps * next.direction().sign
      and after.distance == before.distance + next.size()
      and after.mark == before.mark
  }

  interpreter.push(event)
}

fn observed(device: Device, last: Motion, next: Motion) -> Device {
  device_after(device, next, next.time - last.time, continuing(last, next.size()))
}

proof fn only_an_imitation_is_a_wheel(swipe: Swipe, next: Motion, before: Device) {
  require next.hint is none and before.source != :wheel and swipe.explains(before)
  require next.size() <= swipe.last.size() or not swipe.has_peaked

  claim swipe.after(next, before, observed(before, swipe.last, next))
    .explains(observed(before, swipe.last, next))
}

spec fn Swipe.is_followed_by(self, interpreter: Interpreter) -> Bool {
  @last.hint is none
    and interpreter.device.source != :wheel
    and is_swiping(interpreter, @last, @has_peaked)
}

// The swipe is the gesture under way, has the page that it has earned, and doesn't look like the
// start of a push.
spec fn is_swiping(interpreter: Interpreter, last: Motion, has_peaked: Bool) -> Bool {
  interpreter.mode == :paging
    and interpreter.is_following(last)
    and (has_peaked or interpreter.has_never_slowed())
    and interpreter.current_track() is some(held)
    and held.slip_to_make_up == 0
    and held.mark.steps == 0
    and held.steps == if fresh_distance(held) >= interpreter.step_size { 1 } else { 0 }
}

// Until it imitates a wheel, the device only suspects one while the swipe is in doubt, and is short
// of the evidence to recognize it.
spec fn Swipe.explains(self, device: Device) -> Bool {
  @has_imitated_wheel
    or (device.source != :wheel
      and (@is_in_doubt or not device.suspects_a_wheel())
      and device.suspects_from(@last)
      and (device.opening_singles() is none or device.opening_singles() == @singles)
      and (device.needs_a_repeat(@last, @has_peaked)
        or (device.suspect() == @suspect and @suspect?.sightings != 3)))
}
