// One notch, one step.
//
// A wheel's events here have no hint and nothing on the other axis, whatever hints came before.
// A notch is what `notch_size` reports, which isn't proved to be the real wheel's. A wheel is in
// use if the latest movement with no hint was labeled as its own.

part of proved

// One notch of the wheel that's in use is one step, in any direction and at any time. It ends any
// suspicion of another wheel.
pub fn a_notch_is_a_step(edit interpreter: Interpreter, event: Event) -> Bool {
  claim if succeeds { result }

  notch = interpreter.device.turning_notch() else return true
  next = Motion.from_event(event)
  if not could_be_notches(next) or next.size() != notch { return true }
  interpreter.push(event).steps == (next.x + next.y).sign()
    and not interpreter.device.suspects_a_wheel()
    and interpreter.device.turning_notch() == notch
}

// An exact multiple of the notch of the wheel in use is that many steps, unless it has just been
// taken for one notch of a coarser wheel, which the next law limits. Notches under 10 pixels are
// left out, since a swipe may begin with their multiples.
pub fn merged_notches_are_steps(edit interpreter: Interpreter, event: Event) -> Bool {
  claim if succeeds { result }

  notch = interpreter.device.turning_notch() else return true
  next = Motion.from_event(event)
  if notch < 10 * pixel or not could_be_notches(next) or next.size() % notch != 0 { return true }
  steps = interpreter.push(event).steps
  prove interpreter.device.turning_notch() == notch
    or interpreter.device.turning_notch() == next.size()
  if interpreter.device.turning_notch() == next.size() { return steps == next.direction().sign }
  steps == next.direction().sign * (next.size() / notch)
}

// After a single notch of 10 pixels or more, the notch size outlasts any stream of its exact
// multiples, until one multiple has followed three pauses with no other size in between. A hinted
// event counts as a pause.
pub fn a_notch_outlasts_its_multiples(edit interpreter: Interpreter, events: [Event]) -> Bool {
  claim if succeeds { result }

  notch = interpreter.device.turning_notch() else return true
  if notch < 10 * pixel or interpreter.device.suspects_a_wheel() { return true }

  // The latest event's size, and how many pauses it has followed since there was another.
  var size: Int = notch, pauses = 0
  for event in events {
    invariant interpreter.device.turning_notch() == notch and 0 <= pauses < 3
    invariant interpreter.device.has_seen_at_most(pauses, size) and size % notch == 0

    next = Motion.from_event(event)
    if not could_be_notches(next) or next.size() == 0 or next.size() % notch != 0 { break }
    proof multiples_are_apart(size, next.size(), notch)
    if next.size() != size or size == notch { pauses = 0 }
    size = next.size()
    if follows_pause(interpreter, next) or interpreter.last_hint() is not none { pauses += 1 }
    if pauses == 3 { break }
    _ = interpreter.push(event)
    if interpreter.device.turning_notch() != notch { return false }
  }

  true
}

// After a pause, a wheel in use whose notch is under 10 pixels stays known through exact whole
// notches that go one way, at least 45 ms apart and with no pause. It never takes more steps than
// notches, and has taken exactly as many from its third single notch on. That's unless another
// wheel was already suspected, or a third merged event gets a coarser one recognized first.
pub fn a_tiny_wheel_keeps_its_steps(
  edit interpreter: Interpreter,
  direction: Direction,
  events: [Event],
) -> Bool {
  claim if succeeds { result }

  notch = interpreter.device.turning_notch() else return true
  if notch >= 10 * pixel or interpreter.device.suspects_a_wheel() { return true }

  var spin = Spin { notch, direction }, steps = 0
  for event in events {
    // The spin is still the gesture under way, and its wheel is still known.
    invariant spin.is_followed_by(interpreter, steps) and spin.explains(interpreter.device)

    next = Motion.from_event(event)
    if not spin.fits(interpreter, next) { break }
    steps += push_for_tiny_wheel(edit interpreter, spin, steps, event)
    spin = spin.after(next)
    if steps > spin.notches { return false }
    if interpreter.device.notch != notch {
      return spin.singles < 3 and spin.merged >= 3 and interpreter.device.source == :wheel
    }

    if spin.singles >= 3 and steps != spin.notches { return false }
  }

  true
}

// A notch of 30 pixels or more is only forgotten for another wheel's.
pub fn a_large_notch_is_remembered(edit interpreter: Interpreter, event: Event) -> Bool {
  claim if succeeds { result }

  notch = interpreter.device.notch else return true
  _ = interpreter.push(event)
  notch < 30 * pixel or interpreter.device.notch == notch or interpreter.device.source == :wheel
}

// Whatever was used in between, a known wheel's first exact notch after a rest is one step.
pub fn a_wheel_is_back_after_a_rest(edit interpreter: Interpreter, event: Event) -> Bool {
  claim if succeeds { result }

  notch = interpreter.device.notch else return true
  next = Motion.from_event(event)
  if not is_one_notch(next, notch) or not follows_rest(interpreter, next) { return true }
  interpreter.push(event).steps == next.direction().sign
    and interpreter.device.turning_notch() == notch
}

// A known wheel that cuts into a smooth gesture never takes more steps than notches, and has taken
// exactly as many from its third. That's for exact single notches that go one way along the
// gesture's axis, at least 45 ms apart and with no pause, if no wheel was suspected already.
pub fn a_wheel_is_back_by_its_third_notch(
  edit interpreter: Interpreter,
  direction: Direction,
  events: [Event],
) -> Bool {
  claim if succeeds { result }

  notch = interpreter.device.notch else return true
  touch = interpreter.gesture() else return true
  if touch.source != :smooth or touch.direction.axis != direction.axis { return true }
  if interpreter.device.suspects_a_wheel() { return true }

  var notches: Size = 0, steps = 0
  for event in events {
    // Each notch has either taken its step, or is owed one.
    invariant is_coming_back(interpreter, notch, direction, notches, steps)

    next = Motion.from_event(event)
    if not fits_return(interpreter, notch, direction, notches, next) { break }
    steps += push_for_returning_wheel(edit interpreter, notch, direction, notches, steps, event)
    notches += 1
  }

  if notches < 3 { 0 <= steps <= notches } else { steps == notches }
}

// ---- The terms that these laws use. Read them as part of the laws.

fn could_be_notches(motion: Motion) -> Bool { motion.hint is none and motion.is_straight() }

fn is_one_notch(motion: Motion, notch: Notch) -> Bool {
  could_be_notches(motion) and motion.size() == notch
}

// What a tiny wheel has sent since a pause. Its single and merged events are counted up to three.
data Spin {
  notch: Notch,
  direction: Direction,
  notches: Length = 0,
  singles: Few = 0,
  merged: Few = 0,
}

fn Spin.fits(self, interpreter: Interpreter, next: Motion) -> Bool {
  is_timely = if interpreter.last_moved() is some(time) and next.time - time <= interpreter.pause {
    @notches > 0 and next.time - time >= 45ms
  } else {
    @notches == 0
  }

  is_timely
    and could_be_notches(next)
    and next.direction() == @direction
    and next.size() > 0
    and next.size() % @notch == 0
}

fn Spin.after(self, next: Motion) -> Spin {
  notches = @notches + next.size() / @notch
  if next.size() == @notch {
    Spin { ..self, notches, singles: min(@singles + 1, 3) }
  } else {
    Spin { ..self, notches, merged: min(@merged + 1, 3) }
  }
}

fn fits_return(
  interpreter: Interpreter,
  notch: Notch,
  direction: Direction,
  notches: Size,
  next: Motion,
) -> Bool {
  gap = next.time - (interpreter.gesture()?.end else return false)
  is_one_notch(next, notch)
    and next.direction() == direction
    and gap >= 45ms
    and (gap <= interpreter.pause or notches == 0)
}

// ---- The proofs, which add nothing to what the laws say.

proof fn multiples_are_apart(first: Int, second: Int, notch: Notch) {
  require first % notch == 0 and second % notch == 0

  claim first == second or (first - second).abs() >= notch
}

// One event of `a_tiny_wheel_keeps_its_steps`. Returns its steps in the wheel's direction.
fn push_for_tiny_wheel(edit interpreter: Interpreter, spin: Spin, steps: Int, event: Event) -> Int {
  spec next = Motion.from_event(event)

  proved require spin.is_followed_by(interpreter, steps) and spin.explains(interpreter.device)
  proved require spin.fits(interpreter, next)

  claim if succeeds { spin.notches + next.size() / spin.notch <= max_length }
  claim if succeeds { spin.after(next).allows(interpreter.device) }
  claim if succeeds { steps + result <= spin.after(next).notches }
  claim if succeeds and interpreter.device.notch == spin.notch {
    spin.after(next).is_followed_by(interpreter, steps + result)
  }

  spec gap = next.time - (interpreter.last_moved() else next.time)
  spec before = interpreter
  spec count = next.size() / spin.notch
  taken = interpreter.push(event).steps * spin.direction.sign
  spec notch = interpreter.device.notch else spin.notch
  proof a_tiny_wheel_is_kept(spin, before.device, next, gap, interpreter.device)
  prove count >= 1 and count * spin.notch == next.size()
  prove if spin.notches > 0 and before.current_track() is some(held) {
    nearest_notches(held.distance, spin.notch) == spin.notches
  }

  prove if spin.notches > 1 and before.device.source == :wheel {
    interpreter.device.source == :wheel
  }

  prove interpreter.current_track() is some(held)
    and held.direction == spin.direction
    and held.steps == steps + taken
  prove interpreter.current_track()?.distance == spin.notches * spin.notch + next.size()
  proof no_more_notches(
    before.current_track()?.unknown_distance else 0,
    spin.notches,
    spin.notch,
    notch,
  )
  taken
}

// The device sees the first event at rest. A later one can only leap out of a fade if it's merged.
spec fn Spin.may_lead_to(self, before: Device, next: Motion, gap: Duration, after: Device) -> Bool {
  if @notches == 0 { return after == device_after(before, next, 0s, :at_rest) }
  after == device_after(before, next, gap, :moving)
    or after == device_after(before, next, gap, :easing)
    or (after == device_after(before, next, gap, :interrupted) and next.size() != @notch)
}

proof fn a_tiny_wheel_is_kept(
  spin: Spin,
  before: Device,
  next: Motion,
  gap: Duration,
  after: Device,
) {
  require spin.explains(before) and spin.may_lead_to(before, next, gap, after)
  require could_be_notches(next) and next.size() > 0 and next.size() % spin.notch == 0
  require spin.notches == 0 or gap >= 45ms
  require spin.notches + next.size() / spin.notch <= max_length

  claim spin.after(next).allows(after)
}

proof fn no_more_notches(distance: Length, notches: Length, notch: Notch, coarser: Notch) {
  claim if distance <= notches * notch and coarser >= notch {
    nearest_notches(distance, coarser) <= notches
  }
}

// The spin is the gesture under way, and has all of its steps if it's labeled as the wheel's.
spec fn Spin.is_followed_by(self, interpreter: Interpreter, steps: Int) -> Bool {
  if @notches == 0 { return steps == 0 }
  interpreter.owes(0, @direction)
    and interpreter.last_hint() is none
    and interpreter.current_pace() is some(pace)
    and pace.is_at_least(@notch)
    and interpreter.current_track() is some(held)
    and held.direction == @direction
    and held.distance == @notches * @notch
    and held.steps == steps
    and if held.source == :wheel { steps == @notches } else { steps <= @notches }
}

// The wheel is known, and is either in use or in its opening.
spec fn Spin.explains(self, device: Device) -> Bool {
  if device.notch != @notch or @notch >= 10 * pixel { return false }
  if device.source != :wheel {
    return @notches > 0
      and device.opening_singles() == @singles
      and device.only_suspects_from(@notch * 2, @merged)
  }

  not device.suspects_a_wheel()
    and if @notches == 0 {
      @singles == 0 and @merged == 0
    } else {
      device.is_spinning() or (@notches == 1 and @singles == 1)
    }
}

// So it is, or else a coarser wheel has been recognized in time.
spec fn Spin.allows(self, device: Device) -> Bool {
  @explains(device)
    or (device.turning_notch() is some(coarser)
      and coarser > @notch
      and @singles < 3
      and @merged >= 3)
}

// One event of `a_wheel_is_back_by_its_third_notch`. Returns its steps in the wheel's direction.
fn push_for_returning_wheel(
  edit interpreter: Interpreter,
  notch: Notch,
  direction: Direction,
  notches: Size,
  steps: Int,
  event: Event,
) -> Int {
  proved require 0 <= steps <= notches
  proved require is_coming_back(interpreter, notch, direction, notches, steps)
  proved require fits_return(interpreter, notch, direction, notches, Motion.from_event(event))

  claim if succeeds { 0 <= steps + result <= notches + 1 }
  claim if succeeds {
    is_coming_back(interpreter, notch, direction, notches + 1, steps + result)
  }

  update = interpreter.push(event)
  prove interpreter.device.notch == notch and interpreter.last_hint() is none
  prove interpreter.device.source == :wheel
    or (interpreter.device.source == :smooth
      and interpreter.device.has_seen_exactly(notches + 1, notch)
      and notches < 2)
  prove interpreter.current_track()?.direction.axis == direction.axis
  prove if interpreter.device.source == :wheel {
    update.steps * direction.sign == notches + 1 - steps
  }

  update.steps * direction.sign
}

// Either the wheel is back and has all of its steps, or it's suspected and is owed the rest.
spec fn is_coming_back(
  interpreter: Interpreter,
  notch: Notch,
  direction: Direction,
  notches: Int,
  steps: Int,
) -> Bool {
  device = interpreter.device
  if interpreter.last_hint() is not none {
    return device.notch == notch and notches == 0 and steps == 0
  }

  if device.source == :wheel { return device.notch == notch and steps == notches }
  device.source == :smooth
    and device.notch == notch
    and interpreter.current_track()?.direction.axis == direction.axis
    and notches < 3
    and if notches == 0 {
      not device.suspects_a_wheel()
    } else {
      device.has_seen_exactly(notches, notch) and interpreter.owes(notches - steps, direction)
    }
}
