// Changing the settings.

part of proved

// A change of settings is refused just if a new interpreter's would be, with the same error, and
// otherwise gives the settings that that would have. One to the settings in force changes nothing.
pub fn a_change_is_checked_as_at_the_start(
  edit interpreter: Interpreter,
  mode: Mode,
  step_size: F64,
) -> Bool {
  claim result
  claim if interpreter.mode == old interpreter.mode
      and interpreter.step_size == old interpreter.step_size {
    identical(interpreter, old interpreter)
  }

  started = Interpreter.new(Options { mode, step_size }) catch expected {
    interpreter.change_settings(mode, step_size) catch refusal { return refusal == expected }
    return false
  }

  interpreter.change_settings(mode, step_size) catch _ { return false }
  interpreter.mode == mode and interpreter.step_size == started.step_size
}

// A change keeps the gesture under way, all that's known or suspected of the wheel, a hinted
// wheel's counts, the pause, and the time that the next event can't be older than.
pub fn a_change_keeps_the_rest(edit interpreter: Interpreter, mode: Mode, step_size: F64) {
  spec before = old interpreter

  claim identical(interpreter.gesture(), before.gesture())
  claim interpreter.device == before.device and interpreter.remainder == before.remainder
  claim interpreter.pause == before.pause and interpreter.last_moved() == before.last_moved()

  interpreter.change_settings(mode, step_size)
}

// A tick that wouldn't have ended the gesture doesn't after a change.
pub fn a_change_ends_no_gesture_sooner(
  edit interpreter: Interpreter,
  mode: Mode,
  step_size: F64,
  now: Duration,
) -> Bool {
  claim if succeeds { result }

  var unchanged = copy interpreter
  interpreter.change_settings(mode, step_size)
  interpreter.tick(now) is none or unchanged.tick(now) is not none
}

// A gesture takes at most one step in paging mode, however often the settings change, unless it's
// labeled as a wheel's.
pub fn no_change_turns_a_second_page(edit interpreter: Interpreter, calls: [Call]) -> Bool {
  claim if succeeds { result }

  if interpreter.gesture() is not none { return true }
  var pages = 0
  for call in calls {
    invariant pages == interpreter.pages()

    update = call_for_second_page(edit interpreter, call)
    if update.ended is not none { pages = 0 }
    if interpreter.mode == :paging { pages += update.steps.abs() }
    if pages > 1 and interpreter.gesture()?.source != :wheel { return false }
  }

  true
}

// After a change, the gesture under way takes no smooth step that its distance from there doesn't
// earn. In scrolling mode it takes them all, unless it's unknown or may be a wheel coming back. In
// paging mode it turns its page at the first, unless it has had one, is only a tail, or may be
// starting a push.
pub fn a_gesture_is_counted_afresh(
  edit interpreter: Interpreter,
  mode: Mode,
  step_size: F64,
  events: [Event],
) -> Bool {
  claim if succeeds { result }

  start = interpreter.current_track() else return true
  pages = start.pages(interpreter.mode)
  if not change_to_new_settings(edit interpreter, mode, step_size) { return true }
  for event in events {
    invariant interpreter.mode == mode and is_counted_from(interpreter, start, pages)

    if not push_for_counting_afresh(edit interpreter, start, pages, event) { break }
    if Motion.from_event(event).size() == 0 { continue }
    held = interpreter.current_track() else return false
    taken = held.steps - start.steps
    earned = (held.distance - start.distance) / interpreter.step_size
    due = if mode == :scrolling { earned } else if pages > 0 { 0 } else { min(earned, 1) }
    if taken > due or (taken < due and not may_wait(interpreter)) { return false }
  }

  true
}

// A change never makes a drag jump. From there on, over any number of gestures, the steps that
// aren't a wheel's come to no more than the events since have sent, at a step size each.
pub fn no_change_makes_a_jump(
  edit interpreter: Interpreter,
  mode: Mode,
  step_size: F64,
  events: [Event],
) -> Bool {
  claim if succeeds { result }

  if not change_to_new_settings(edit interpreter, mode, step_size) { return true }
  var unspent = 0
  for event in events {
    invariant 0 <= interpreter.unspent() <= unspent

    unspent += Motion.from_event(event).size()
    unspent -= push_for_no_jump(edit interpreter, event) * interpreter.step_size
    if unspent < 0 { return false }
  }

  true
}

// Only a change moves a gesture's mark. A new gesture's is at zero, unless a change came during the
// tremor or the slip that led up to it. So with no change, every mark is at zero. The proofs
// below make their pushes through this law, so that they needn't state it again.
pub fn only_a_change_leaves_a_mark(edit interpreter: Interpreter, event: Event) -> Update {
  spec was_stale = (old interpreter).has_stale_lead()
  spec earlier = (old interpreter).current_track()

  claim interpreter.mode == old interpreter.mode
  claim if succeeds and interpreter.has_stale_lead() { was_stale }
  claim if succeeds and interpreter.current_track()?.mark is some(mark) {
    if result.ended is none and earlier is some(before) {
      mark == Mark { ..before.mark, stale_slip: mark.stale_slip }
    } else if was_stale {
      mark.steps == 0 and mark.distance <= 8 * pixel
    } else {
      mark == Mark {}
    }
  }

  // The steps that are counted from the mark grow by just the update's.
  claim if succeeds {
    continued = if result.ended is none { earlier } else { none }
    if interpreter.current_track() is some(after) {
      after.steps == (continued?.steps else 0) + result.steps.abs()
    } else {
      result.steps == 0 and continued is none
    }
  } by {
    unfold Interpreter.push
  }

  interpreter.push(event)
}

// ---- The terms that these laws use. Read them as part of the laws.

// Changes the settings, and returns whether they're new.
fn change_to_new_settings(edit interpreter: Interpreter, mode: Mode, step_size: F64) -> Bool {
  before = (interpreter.mode, interpreter.step_size)
  interpreter.change_settings(mode, step_size)
  (interpreter.mode, interpreter.step_size) != before
}

fn may_wait(interpreter: Interpreter) -> Bool {
  if interpreter.mode == :paging {
    if interpreter.last_hint() == :momentum { return interpreter.is_in_tail() }
    return interpreter.current_pace()?.is_surging() == true
  }

  interpreter.last_hint() is none
    and (interpreter.device.source == :unknown or interpreter.device.returning_notch() is not none)
}

// ---- The proofs, which add nothing to what the laws say.

// One call of `no_change_turns_a_second_page`.
fn call_for_second_page(edit interpreter: Interpreter, call: Call) -> Update {
  claim if succeeds {
    before = if result.ended is none { (old interpreter).pages() } else { 0 }
    interpreter.pages() == before + if interpreter.mode == :paging { result.steps.abs() } else { 0 }
  }

  :push(event) = call else return make_call(edit interpreter, call)
  only_a_change_leaves_a_mark(edit interpreter, event)
}

// One event of `a_gesture_is_counted_afresh`. Returns whether the gesture goes on with no wheel's
// label.
fn push_for_counting_afresh(
  edit interpreter: Interpreter,
  start: Track,
  pages: Int,
  event: Event,
) -> Bool {
  proved require is_counted_from(interpreter, start, pages)

  claim interpreter.mode == old interpreter.mode
  claim if succeeds and result { is_counted_from(interpreter, start, pages) }
  claim if succeeds
      and result
      and Motion.from_event(event).size() > 0
      and interpreter.current_track() is some(held) {
    may_wait(interpreter) or fresh_steps(held) == steps_due(held, interpreter)
  }

  spec before = interpreter.current_track()
  update = only_a_change_leaves_a_mark(edit interpreter, event)
  prove if update.ended is none and before is some(earlier) {
    interpreter.current_track() is some(held)
      and held.distance >= earlier.distance
      and held.source == update.gesture?.source
  }

  update.ended is none and update.gesture?.source != :wheel
}

spec fn steps_due(held: Track, interpreter: Interpreter) -> Int {
  earned = fresh_distance(held) / interpreter.step_size
  if interpreter.mode == :scrolling {
    earned
  } else if held.mark.pages > 0 {
    0
  } else {
    min(earned, 1)
  }
}

spec fn is_counted_from(interpreter: Interpreter, start: Track, pages: Int) -> Bool {
  interpreter.current_track() is some(held)
    and held.mark.distance == start.distance
    and held.mark.steps == start.steps
    and held.mark.pages == pages
    and fresh_distance(held) >= 0
    and fresh_steps(held) <= steps_due(held, interpreter)
}

// One event of `no_change_makes_a_jump`. Returns how many steps it took, unless they're a wheel's.
fn push_for_no_jump(edit interpreter: Interpreter, event: Event) -> Int {
  claim if succeeds {
    interpreter.unspent() + result * interpreter.step_size
      <= (old interpreter).unspent() + Motion.from_event(event).size()
  }

  update = interpreter.push(event)
  if update.gesture?.source == :wheel { 0 } else { update.steps.abs() }
}
