// The package's laws. Each function makes real calls and returns whether its law held, and its
// claim says that it always does. Users can't import this file.

import ./core/motion { Motion, pixel, to_pixels }
import ./wheelstream { Event, Interpreter, Update }

// An update's steps are what its gesture's total grew by, and never go against the gesture. A
// gesture keeps its direction until it's reported as ended.
pub fn steps_add_up(edit interpreter: Interpreter, event: Event) -> Bool {
  claim if succeeds { result }

  before = interpreter.gesture()
  update = interpreter.push(event)
  if update.ended is some(ended) and before?.steps != ended.steps { return false }
  continued = if update.ended is none { before } else { none }
  after = update.gesture else return continued is none and update.steps == 0
  after.steps == (continued?.steps else 0) + update.steps
    and after.direction == (continued?.direction else after.direction)
    and update.steps * after.direction.sign >= 0
}

// One notch of the wheel that's in use is one step, in any direction and at any time.
pub fn a_notch_is_a_step(edit interpreter: Interpreter, event: Event) -> Bool {
  claim if succeeds { result }

  notch = interpreter.device.turning_notch() else return true
  next = Motion.from_event(event)
  if not next.is_straight() or next.size() != notch { return true }
  interpreter.push(event).steps == (next.x + next.y).sign()
    and interpreter.device.turning_notch() == notch
}

// Several notches in one event are as many steps, unless they've just been taken for one notch of a
// coarser wheel. Notches under 10 pixels are left out, since a swipe may begin with their
// multiples.
pub fn merged_notches_are_steps(edit interpreter: Interpreter, event: Event) -> Bool {
  claim if succeeds { result }

  notch = interpreter.device.turning_notch() else return true
  next = Motion.from_event(event)
  if notch < 10 * pixel or not next.is_straight() or next.size() % notch != 0 { return true }
  steps = interpreter.push(event).steps
  prove interpreter.device.turning_notch() == notch
    or interpreter.device.turning_notch() == next.size()
  if interpreter.device.turning_notch() == next.size() { return steps == next.direction().sign }
  steps == next.direction().sign * (next.size() / notch)
}

// An event that goes 8 pixels the other way ends the gesture. The new one has just that event's
// distance and at most 8 pixels that were slipped before it, and no step that those don't earn.
pub fn a_reversal_starts_afresh(edit interpreter: Interpreter, event: Event) -> Bool {
  claim if succeeds { result }

  before = interpreter.gesture() else return true
  next = Motion.from_event(event)
  if not next.direction().opposes(before.direction) or next.size() < 8 * pixel { return true }
  update = interpreter.push(event)
  after = interpreter.current_track() else return false
  update.ended is not none
    and after.direction == next.direction()
    and next.size() <= after.distance <= next.size() + 8 * pixel
    and (after.source == :wheel or after.steps <= after.distance / interpreter.step_size)
}

// Whatever came before it, a swipe whose sizes rise and then fall is one gesture, and turns at most
// one page. `first` is the event that begins the gesture, and the law stops at any event that
// doesn't fit that shape.
//
// A wheel's sizes can fit it too, so the swipe has to differ from a wheel in two ways:
// - It's labeled smooth at once, or starts with at most 25 pixels and goes on in under 45 ms.
// - It doesn't repeat a size of 30 pixels or more. It may if it starts with at most 25 pixels and
//   no wheel has been recognized.
pub fn a_swipe_turns_one_page(edit interpreter: Interpreter, first: Event, rest: [Event]) -> Bool {
  claim if succeeds { result }

  var last = Motion.from_event(first), has_peaked = false
  if interpreter.mode != :paging or not begins_swipe(edit interpreter, first) { return true }
  may_repeat = last.size() <= 25 * pixel and interpreter.device.notch is none
  var pages = interpreter.current_track()?.steps else return false

  for event in rest {
    // At no point does the swipe look like a wheel, or like the start of a push.
    invariant is_in_swipe(interpreter, last, has_peaked, may_repeat)
    invariant interpreter.mode == :paging and interpreter.current_track()?.steps == pages

    next = Motion.from_event(event)
    if not fits_swipe(interpreter, last, next, has_peaked, may_repeat) { break }
    update = continue_swipe(edit interpreter, last, event, has_peaked, may_repeat)
    if update.ended is not none { return false }
    pages += update.steps.abs()
    has_peaked = has_peaked or next.size() < last.size()
    last = next
  }

  pages <= 1
}

fn begins_swipe(edit interpreter: Interpreter, first: Event) -> Bool {
  claim interpreter.mode == old interpreter.mode
  claim if succeeds and result {
    is_in_swipe(
      interpreter,
      Motion.from_event(first),
      false,
      Motion.from_event(first).size() <= 25 * pixel and interpreter.device.notch is none,
    )
  }

  next = Motion.from_event(first)
  was_idle = interpreter.gesture() is none
  update = interpreter.push(first)
  swipe = update.gesture else return false
  (was_idle or update.ended is not none)
    and swipe.direction == next.direction()
    and (swipe.source == :smooth or (swipe.source == :unknown and next.size() <= 25 * pixel))
}

fn fits_swipe(
  interpreter: Interpreter,
  last: Motion,
  next: Motion,
  has_peaked: Bool,
  may_repeat: Bool,
) -> Bool {
  gap = next.time - last.time
  next.size() > 0
    and next.direction() == last.direction()
    and gap <= interpreter.pause
    and (gap < 45ms or interpreter.device.source == :smooth)
    and (next.size() <= last.size() or not has_peaked)
    and (next.size() != last.size() or next.size() < 30 * pixel or may_repeat)
}

// This is just a push. Its clauses carry the proof from one event to the next.
fn continue_swipe(
  edit interpreter: Interpreter,
  last: Motion,
  event: Event,
  has_peaked: Bool,
  may_repeat: Bool,
) -> Update {
  spec next = Motion.from_event(event)

  proved require is_in_swipe(interpreter, last, has_peaked, may_repeat)
  proved require fits_swipe(interpreter, last, next, has_peaked, may_repeat)

  claim interpreter.mode == old interpreter.mode
  claim if succeeds { result.ended is none }
  claim if succeeds {
    is_in_swipe(interpreter, next, has_peaked or next.size() < last.size(), may_repeat)
  }

  claim if succeeds
      and (old interpreter).current_track() is some(before)
      and interpreter.current_track() is some(after) {
    after.steps == before.steps + result.steps.abs()
  }

  interpreter.push(event)
}

spec fn is_in_swipe(
  interpreter: Interpreter,
  last: Motion,
  has_peaked: Bool,
  may_repeat: Bool,
) -> Bool {
  device = interpreter.device
  interpreter.is_following(last)
    and (has_peaked or interpreter.has_never_slowed())
    and match device.source {
      :wheel => false
      :unknown => not has_peaked
        and device.suspects_nothing_over(26 * pixel)
        and (not may_repeat or device.notch is none)
      :smooth => device.suspects_only(last) and (not may_repeat or device.suspects_no_wheel())
    }
}
