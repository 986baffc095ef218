// One swipe, one page.
//
// A clean swipe goes one way with no pause, and its sizes rise and then fall. It's counted from the
// event that begins its gesture. That a swipe does begin one is only proved in fresh_starts.stet.
// That a gesture turns at most one page, whatever its shape, is `no_change_turns_a_second_page`.

part of proved

// In paging mode, a clean swipe with no hints is one gesture, and turns one page if it goes a
// step's distance and none otherwise, at any rate and from any starting size. The only way out is
// to be labeled as a wheel, and after its first event that only happens if it imitates one, as
// `Likeness.after` defines. The law stops at any event that doesn't fit the shape.
pub fn a_swipe_turns_one_page(edit interpreter: Interpreter, first: Event, rest: [Event]) -> Bool {
  claim if succeeds { result }

  if interpreter.mode != :paging or first.hint is not none { return true }
  earlier = interpreter
  var swipe = begin_swipe(edit interpreter, first) else return true
  begun = interpreter.current_track() else return false
  if begun.source == :wheel { return true }
  var likeness = Likeness.new(earlier, swipe.last, interpreter.device)
  var pages: Int = begun.steps, distance = fresh_distance(begun)

  for event in rest {
    invariant swipe.last.hint is none and swipe.is_followed_by(interpreter)
    invariant likeness.explains(swipe, interpreter.device)
    invariant interpreter.current_track()?.steps == pages
    invariant interpreter.current_track() is some(held) and fresh_distance(held) == distance

    next = Motion.from_event(event)
    if not swipe.fits(next, interpreter.pause) { break }
    before = interpreter.device
    update = push_for_swipe(edit interpreter, swipe, event)
    proof only_an_imitation_is_a_wheel(swipe, likeness, next, before)
    likeness = likeness.after(swipe.last, next, before, interpreter.device)
    swipe = swipe.after(next)
    if interpreter.device.source == :wheel { return likeness.has_imitated_wheel }
    if update.ended is not none { return false }
    pages += update.steps * next.direction().sign
    distance += next.size()
  }

  pages == if distance >= interpreter.step_size { 1 } else { 0 }
}

// In paging mode, a clean swipe that's hinted as a touchpad's is one gesture. It turns one page if
// it goes a step's distance and none otherwise, whatever it imitates.
pub fn a_hinted_swipe_turns_one_page(
  edit interpreter: Interpreter,
  first: Event,
  rest: [Event],
) -> Bool {
  claim if succeeds { result }

  if interpreter.mode != :paging or first.hint != :touchpad { return true }
  var swipe = begin_swipe(edit interpreter, first) else return true
  begun = interpreter.current_track() else return false
  var pages: Int = begun.steps, distance = fresh_distance(begun)

  for event in rest {
    // The swipe is still the gesture under way, and has the page that it has earned.
    invariant swipe.last.hint == :touchpad and swipe.is_followed_by(interpreter)
    invariant interpreter.current_track()?.steps == pages
    invariant interpreter.current_track() is some(held) and fresh_distance(held) == distance

    next = Motion.from_event(event)
    if not swipe.fits(next, interpreter.pause) { break }
    update = push_for_swipe(edit interpreter, swipe, event)
    swipe = swipe.after(next)
    if update.ended is not none { return false }
    pages += update.steps * next.direction().sign
    distance += next.size()
  }

  pages == if distance >= interpreter.step_size { 1 } else { 0 }
}

// Movement that starts from rest with at most 25 pixels, isn't labeled as a wheel's, and goes on
// the same way in under 45 ms, is smooth, and can only be suspected of being a known wheel. That
// covers a start inside the dead zone, which comes before the swipe law's first event.
pub fn a_gentle_start_is_smooth(
  edit interpreter: Interpreter,
  first: Event,
  second: Event,
) -> Bool {
  claim if succeeds { result }

  start = Motion.from_event(first)
  next = Motion.from_event(second)
  if not is_opening(interpreter, start, next) or start.size() > 25 * pixel { return true }

  _ = interpreter.push(first)
  if interpreter.device.source == :wheel { return true }
  _ = interpreter.push(second)
  interpreter.device.source == :smooth
    and (not interpreter.device.suspects_a_wheel() or interpreter.device.notch == next.size())
}

// Movement that starts from rest with at most 9 pixels, and then at least doubles in under 45 ms,
// isn't a wheel, whichever was known or suspected, and even if its first event was a notch.
pub fn a_tiny_start_that_doubles_is_no_wheel(
  edit interpreter: Interpreter,
  first: Event,
  second: Event,
) -> Bool {
  claim if succeeds { result }

  start = Motion.from_event(first)
  next = Motion.from_event(second)
  if not is_opening(interpreter, start, next) { return true }
  if start.size() > 9 * pixel or next.size() < start.size() * 2 { return true }

  spec before = interpreter.device
  _ = interpreter.push(first)
  prove interpreter.device == device_after(before, start, 0s, :at_rest)
  prove interpreter.last_hint() is none and interpreter.last_moved() == start.time
  _ = interpreter.push(second)
  interpreter.device.source != :wheel
}

// ---- The terms that these laws use. Read them as part of the laws.

// A clean swipe so far.
data Swipe { last: Motion, has_peaked: Bool = false }

// Pushes the event, and returns the swipe if it began a gesture that goes its way.
fn begin_swipe(edit interpreter: Interpreter, first: Event) -> Swipe? {
  spec next = Motion.from_event(first)

  proved require interpreter.mode == :paging and (first.hint is none or first.hint == :touchpad)

  claim if succeeds and result is some(swipe) {
    swipe == Swipe { last: next }
      and interpreter.current_track()?.source == interpreter.device.source_of(next)
  }

  claim if succeeds and result is some(swipe) and interpreter.device.source_of(next) != :wheel {
    swipe.is_followed_by(interpreter)
  }

  claim if succeeds
      and result is some(swipe)
      and next.hint is none
      and interpreter.device.source != :wheel {
    Likeness.new(old interpreter, next, interpreter.device).explains(swipe, interpreter.device)
  }

  last = Motion.from_event(first)
  was_idle = interpreter.gesture() is none
  update = interpreter.push(first)
  gesture = try update.gesture
  has_begun = (was_idle or update.ended is not none) and gesture.direction == last.direction()
  if has_begun { Swipe { last } } else { none }
}

// Whether it goes on with the same hint, the same way and with no pause, and doesn't rise again
// once it has fallen.
fn Swipe.fits(self, next: Motion, pause: Duration) -> Bool {
  next.hint == @last.hint
    and next.size() > 0
    and next.direction() == @last.direction()
    and next.time - @last.time <= pause
    and (next.size() <= @last.size() or not @has_peaked)
}

fn Swipe.after(self, next: Motion) -> Swipe {
  Swipe { last: next, has_peaked: @has_peaked or next.size() < @last.size() }
}

// How much a swipe with no hints has looked like a wheel so far.
data Likeness {
  // Whether its latest event could be a wheel's.
  is_in_doubt: Bool,
  // The wheel that was suspected before it began, for as long as it could still be that wheel.
  suspect: Suspect?,
  // How many single notches there have been, for as long as it could be a tiny wheel's opening.
  singles: Few?,
  has_imitated_wheel: Bool = false,
}

// The likeness of a swipe's first event, from the interpreter before it and the device after it.
fn Likeness.new(before: Interpreter, first: Motion, after: Device) -> Likeness {
  is_rested = follows_rest(before, first)
  Likeness {
    is_in_doubt: after.source == :unknown or first.size() >= 30 * pixel,
    suspect: if before.device.suspects_a_wheel() { after.suspect() } else { none },
    singles: after.opening_singles().map(count => if is_rested { 0 } else { count }),
  }
}

// A swipe imitates a wheel in one of these ways:
// - It repeats a size while it's in doubt, though not in under 45 ms after an event of at most 25
//   pixels.
// - It brings the third sighting of a wheel that was already suspected when it began, and has sent
//   nothing that this wheel wouldn't.
// - It sends the third single notch of a known wheel under 10 pixels, after nothing but whole
//   notches that are 45 ms or more apart.
//
// It's in doubt while it's labeled unknown and a new wheel is suspected, and for as long as it
// keeps to its first size, if that's 30 pixels or more. It's in doubt again if it jumps by over 3
// pixels onto a known wheel's notch, or comes to whole notches after 45 ms or more, for as long as
// it keeps to whole notches. So a swipe that starts with at most 25 pixels, and goes on in under 45
// ms, can only imitate a known wheel.
fn Likeness.after(self, last: Motion, next: Motion, before: Device, after: Device) -> Likeness {
  size = next.size()
  is_late = next.time - last.time >= 45ms
  is_repeat = size == last.size()
  is_notches = before.notch is some(notch) and is_whole_notches(size, notch)
  has_jumped = before.notch == size and (size - last.size()).abs() > 3 * pixel
  arrives = has_jumped or (is_late and is_notches)
  lingers = @is_in_doubt and (is_repeat or is_notches)
  is_gentle = last.size() <= 25 * pixel and not is_late
  is_unknown = after.source == :unknown and after.suspects_a_wheel() and not is_gentle
  suspect = if is_gentle { none } else { @suspect_after(last, next, before) }
  singles: Few? = if @singles is some(count) and is_late and is_notches {
    if before.notch == size { min(count + 1, 3) } else { count }
  } else {
    none
  }

  imitates = (lingers and is_repeat and not is_gentle) or suspect?.sightings == 3 or singles == 3
  Likeness {
    is_in_doubt: is_unknown or (size >= 30 * pixel and (arrives or lingers)),
    suspect,
    singles,
    has_imitated_wheel: @has_imitated_wheel or imitates,
  }
}

// A suspect stands while the swipe sends what that wheel would. If it's labeled unknown, that's any
// multiple of the suspected amount. If it's labeled smooth, it's whole notches of the known wheel,
// and under 45 ms apart only the suspected amount itself, if that's exact and not too soon.
fn Likeness.suspect_after(self, last: Motion, next: Motion, before: Device) -> Suspect? {
  suspect = try @suspect
  size = next.size()
  gap = next.time - last.time
  is_kept = if before.source == :unknown {
    is_whole_notches(size, suspect.size)
  } else {
    notch = try before.notch
    is_exact = size == suspect.size and size % notch == 0 and (gap >= 25ms or notch >= 90 * pixel)
    size >= 30 * pixel and is_whole_notches(size, notch) and (gap >= 45ms or is_exact)
  }

  if not is_kept or not next.is_straight() { return none }
  if size != suspect.size { return suspect }
  Suspect { size: suspect.size, sightings: min(suspect.sightings + 1, 3) }
}

// Whether these are the first two frames of a movement from rest: with no hints, the same way,
// under 45 ms apart and with no pause.
fn is_opening(interpreter: Interpreter, start: Motion, next: Motion) -> Bool {
  gap = next.time - start.time
  follows_rest(interpreter, start)
    and start.hint is none
    and next.hint is none
    and min(start.size(), next.size()) > 0
    and next.direction() == start.direction()
    and gap < 45ms
    and gap <= interpreter.pause
}

// ---- The proofs, which add nothing to what the laws say.

// One event of either swipe law.
fn push_for_swipe(edit interpreter: Interpreter, swipe: Swipe, event: Event) -> Update {
  spec next = Motion.from_event(event)

  proved require swipe.is_followed_by(interpreter)
  proved require swipe.fits(next, interpreter.pause)

  claim if succeeds and next.hint is none {
    interpreter.device == device_going_on(old interpreter.device, swipe.last, next)
  }

  claim if succeeds and interpreter.device.source_of(next) != :wheel {
    result.ended is none and swipe.after(next).is_followed_by(interpreter)
  }

  claim if succeeds
      and interpreter.device.source_of(next) != :wheel
      and (old interpreter).current_track() is some(before)
      and interpreter.current_track() is some(after) {
    after.steps == before.steps + result.steps * next.direction().sign
      and after.distance == before.distance + next.size()
      and after.mark == before.mark
  }

  interpreter.push(event)
}

// The device after a motion that doesn't break with the one before it.
fn device_going_on(device: Device, last: Motion, next: Motion) -> Device {
  device_after(device, next, next.time - last.time, continuing(last, next.size()))
}

proof fn only_an_imitation_is_a_wheel(
  swipe: Swipe,
  likeness: Likeness,
  next: Motion,
  before: Device,
) {
  spec after = device_going_on(before, swipe.last, next)

  require before.source != :wheel and likeness.explains(swipe, before)
  require next.size() <= swipe.last.size() or not swipe.has_peaked

  claim likeness.after(swipe.last, next, before, after).explains(swipe.after(next), after)
}

// The swipe is the gesture under way, isn't labeled as a wheel's, has the page that it has earned,
// and doesn't look like the start of a push.
spec fn Swipe.is_followed_by(self, interpreter: Interpreter) -> Bool {
  interpreter.mode == :paging
    and @last.hint != :momentum
    and interpreter.device.source_of(@last) != :wheel
    and interpreter.is_following(@last)
    and (@has_peaked or interpreter.has_never_slowed())
    and interpreter.current_track() is some(held)
    and held.slip_to_make_up == 0
    and held.mark.steps == 0
    and held.steps == if fresh_distance(held) >= interpreter.step_size { 1 } else { 0 }
}

// Until the swipe imitates a wheel, the device only suspects one while it's in doubt, and is short
// of the evidence to recognize it.
spec fn Likeness.explains(self, swipe: Swipe, device: Device) -> Bool {
  @has_imitated_wheel
    or (device.source != :wheel
      and (@is_in_doubt or not device.suspects_a_wheel())
      and device.suspects_from(swipe.last)
      and (device.opening_singles() is none or device.opening_singles() == @singles)
      and (device.needs_a_repeat(swipe.last, swipe.has_peaked)
        or (device.suspect() == @suspect and @suspect?.sightings != 3)))
}
