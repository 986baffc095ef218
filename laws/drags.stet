// Drags.

part of proved

// In scrolling mode, from a pause until momentum is labeled or a gap reaches 45 ms, every event
// that's labeled smooth leaves its gesture with all the steps that its distance earns. That's at
// any step size, in any direction, over any number of gestures, and whichever wheel is known. Empty
// events may come between. It doesn't start again at a stall that the gesture carries on over.
pub fn a_drag_has_its_steps(edit interpreter: Interpreter, first: Event, rest: [Event]) -> Bool {
  claim if succeeds { result }

  start = Motion.from_event(first)
  if interpreter.mode != :scrolling or start.size() == 0 { return true }

  // A silence that turns out to be a stall isn't a pause.
  is_rested = follows_rest(interpreter, start)
  is_late = start.time - (interpreter.last_moved() else start.time) > interpreter.pause
  was_active = interpreter.gesture() is not none
  opening = interpreter.push(first)
  has_ended = opening.ended is not none and (opening.gesture?.cause else :pause) == :pause
  if not is_rested and not (if was_active { has_ended } else { is_late }) { return true }
  if is_coasting(interpreter) { return true }
  if is_short(interpreter) { return false }

  for event in rest {
    invariant interpreter.mode == :scrolling and not interpreter.may_have_switched
    invariant not is_short(interpreter)

    if event.time - (interpreter.last_moved() else break) >= 45ms { break }
    _ = interpreter.push(event)
    if is_coasting(interpreter) { break }
    if is_short(interpreter) { return false }
  }

  true
}

// Trembling fingers never creep. From any event that begins a gesture or moves it on, its distance
// is the furthest that the events have reached along its axis, whatever they do on the other. That
// lasts until it ends, or they've gone 8 pixels back from there. Empty events and stalls may come
// between.
pub fn a_gesture_goes_as_far_as_the_fingers(
  edit interpreter: Interpreter,
  first: Event,
  rest: [Event],
) -> Bool {
  claim if succeeds { result }

  before = interpreter.current_track()?.distance
  has_ended = interpreter.push(first).ended is not none
  start = interpreter.current_track() else return true
  if not has_ended and before == start.distance { return true }

  var position: Int = start.distance, furthest: Int = start.distance
  for event in rest {
    invariant interpreter.current_track() is some(held)
      and held.direction == start.direction
      and held.distance == furthest
      and held.slip_to_make_up == furthest - position

    position += Motion.from_event(event).along(start.direction)
    furthest = max(furthest, position)
    if furthest - position >= 8 * pixel { break }
    if not push_for_furthest_reach(edit interpreter, event) { break }
    if interpreter.current_track()?.distance != furthest { return false }
  }

  true
}

// ---- The terms that these laws use. Read them as part of the laws.

fn is_coasting(interpreter: Interpreter) -> Bool { interpreter.gesture()?.is_momentum == true }

// ---- The proofs, which add nothing to what the laws say.

// One event of `a_gesture_goes_as_far_as_the_fingers`. Returns whether the gesture goes on.
fn push_for_furthest_reach(edit interpreter: Interpreter, event: Event) -> Bool {
  claim if succeeds and result and (old interpreter).current_track() is some(before) {
    ahead = Motion.from_event(event).along(before.direction) - before.slip_to_make_up
    interpreter.current_track() is some(after)
      and after.direction == before.direction
      and after.distance == before.distance + max(ahead, 0)
      and after.slip_to_make_up == (-ahead).clamp(0, 8 * pixel)
  }

  interpreter.push(event).ended is none
}
