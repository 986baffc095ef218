// Hints. The law of a hinted swipe is in swipes.stet.

part of proved

// A hinted event teaches nothing about the notch size. If it moves, it gets its hint's label,
// unless it's a tremor of under 6 pixels that begins no gesture. A wheel's is in a gesture that
// goes its own way, however small it is. The others put off no steps in scrolling mode, and a
// gesture that momentum begins is never a push.
pub fn a_hint_is_believed(edit interpreter: Interpreter, event: Event) -> Bool {
  claim if succeeds { result }

  hint = event.hint else return true
  device = interpreter.device
  was_idle = interpreter.gesture() is none
  next = Motion.from_event(event)
  update = interpreter.push(event)
  if interpreter.device != device { return false }
  if next.size() == 0 { return update.steps == 0 }

  // A tremor goes from at most one edge of the dead zone to the other.
  gesture = update.gesture else return hint is not :wheel(_) and next.size() < 6 * pixel
  if hint is :wheel(_) {
    return gesture.source == :wheel and gesture.direction == next.direction()
  }

  if gesture.source != :smooth { return false }
  if interpreter.mode == :scrolling and is_short(interpreter) { return false }
  has_begun = was_idle or update.ended is not none
  hint == :touchpad or (gesture.is_momentum and not (has_begun and gesture.cause == :push))
}

// After each of its events, a hinted wheel that's turned one way has taken a step for each full 120
// of its counts and of what was left before, whatever its amounts and timing. An event with no
// movement adds none. Any ticks, changes of settings and other events may come between, until a
// gesture goes another way.
pub fn a_hinted_wheel_steps_by_its_counts(
  edit interpreter: Interpreter,
  direction: Direction,
  calls: [Call],
) -> Bool {
  claim if succeeds { result }

  var counts: Int = interpreter.remainder.toward(direction), steps = 0
  for call in calls {
    invariant steps >= 0 and counts == steps * 120 + interpreter.remainder.toward(direction)

    taken = make_call(edit interpreter, call).steps * direction.sign
    :push(event) = call else continue
    next = Motion.from_event(event)
    if next.size() == 0 { continue }
    if event.hint is some(:wheel(count)) {
      if next.direction() != direction { break }
      counts += count
      steps += taken
      if steps != counts / 120 { return false }
    } else if interpreter.gesture() is some(gesture) and gesture.direction != direction {
      break
    }
  }

  true
}

// Nothing is left of a hinted wheel's counts after a finish, or once a gesture has gone another
// way.
pub fn a_remainder_is_dropped(
  edit interpreter: Interpreter,
  direction: Direction,
  event: Event?,
) -> Bool {
  claim if succeeds { result }

  if event is some(sent) {
    gesture = interpreter.push(sent).gesture else return true
    if gesture.direction == direction or Motion.from_event(sent).size() == 0 { return true }
  } else {
    _ = interpreter.finish()
  }

  interpreter.remainder.toward(direction) == 0
}

// In paging mode, any run of hinted momentum turns at most one page. That's the page of the gesture
// that was under way, if it has none yet and isn't a wheel's, and no later gesture has one. Any
// ticks, empty events, hinted wheel events and changes of settings may come between, even to
// scrolling mode and back.
pub fn momentum_turns_no_second_page(edit interpreter: Interpreter, calls: [Call]) -> Bool {
  claim if succeeds { result }

  var is_page_due = lacks_page(interpreter)
  for call in calls {
    invariant is_page_due or not lacks_page(interpreter) or interpreter.is_in_tail()

    update = make_call(edit interpreter, call)
    if update.ended is not none { is_page_due = false }
    :push(event) = call else continue
    if event.hint == :momentum {
      if update.steps == 0 or interpreter.mode != :paging { continue }
      if not is_page_due or update.steps.abs() > 1 { return false }
      is_page_due = false
    } else if event.hint is not some(:wheel(_)) and Motion.from_event(event).size() > 0 {
      break
    }
  }

  true
}

// Hinted momentum that goes the gesture's way carries it on, at any size, unless that's a wheel's
// or a tick would have ended it. It completes the page, unless the gesture is only a tail.
pub fn momentum_carries_a_gesture_on(edit interpreter: Interpreter, event: Event) -> Bool {
  claim if succeeds { result }
  claim if succeeds
      and (old interpreter).current_track() is not none
      and not interpreter.is_in_tail()
      and event.hint == :momentum
      and Motion.from_event(event).size() > 0
      and interpreter.current_track() is some(after) {
    fresh_steps(after) > 0
      or fresh_distance(after) < interpreter.step_size
      or (interpreter.mode == :paging and after.mark.pages > 0)
  }

  next = Motion.from_event(event)
  var ticked = copy interpreter
  _ = ticked.tick(event.time)
  update = interpreter.push(event)
  before = ticked.current_track() else return true
  if event.hint != :momentum or next.size() == 0 { return true }
  if before.source == :wheel or next.direction() != before.direction { return true }
  update.ended is none
    and interpreter.current_track()?.distance
      == before.distance + max(next.size() - before.slip_to_make_up, 0)
}

// A gesture is only a tail if hinted momentum began it.
pub fn a_tail_begins_with_momentum(edit interpreter: Interpreter, event: Event) -> Update {
  claim if succeeds and interpreter.is_in_tail() {
    has_begun = (old interpreter).gesture() is none or result.ended is not none
    if has_begun { event.hint == :momentum } else { (old interpreter).is_in_tail() }
  }

  interpreter.push(event)
}

// ---- The terms that these laws use. Read them as part of the laws.

fn lacks_page(interpreter: Interpreter) -> Bool {
  interpreter.current_track() is some(held)
    and held.source != :wheel
    and held.pages(interpreter.mode) == 0
}
