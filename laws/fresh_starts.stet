// Reversals and fresh swipes.

part of proved

// An event that goes 8 pixels the other way ends the gesture. The new one has just that event's
// distance and at most 8 pixels that were slipped before it, and the steps that those earn.
pub fn a_reversal_starts_afresh(edit interpreter: Interpreter, event: Event) -> Bool {
  claim if succeeds { result }

  before = interpreter.gesture() else return true
  next = Motion.from_event(event)
  if not next.direction().opposes(before.direction) or next.size() < 8 * pixel { return true }
  update = interpreter.push(event)
  after = interpreter.current_track() else return false
  update.ended is not none
    and after.direction == next.direction()
    and next.size() <= after.distance <= next.size() + 8 * pixel
    and has_own_steps(after, interpreter, next)
}

// Events that go the other way with no pause end the gesture by the time that they add up to 8
// pixels, and until then don't move it. The new one has exactly their distance and any slip that
// came before them, or if the last isn't labeled smooth, just its distance. If the last changes the
// hint, it's read as after a pause, so this only says that it ends the gesture.
pub fn a_slow_reversal_starts_afresh(edit interpreter: Interpreter, events: [Event]) -> Bool {
  claim if succeeds { result }

  before = interpreter.current_track() else return true
  var sent = 0
  for event in events {
    invariant 0 <= sent < 8 * pixel
    invariant interpreter.current_track() is some(held)
      and held.direction == before.direction
      and held.distance == before.distance
      and held.slip_toward_reversal == before.slip_toward_reversal + sent

    next = Motion.from_event(event)
    if next.size() == 0 or not next.direction().opposes(before.direction) { break }
    if follows_pause(interpreter, next) { break }
    sent += next.size()
    changes_hint = next.hint != interpreter.last_hint()
    update = interpreter.push(event)
    if changes_hint and update.ended is not none { return true }
    after = interpreter.current_track() else return false
    if update.ended is not none {
      return after.direction == next.direction()
        and after.distance
          == (if after.source == :smooth {
            before.slip_toward_reversal + sent
          } else {
            next.size()
          })
        and has_own_steps(after, interpreter, next)
    }

    if sent >= 8 * pixel or after.distance != before.distance { return false }
  }

  true
}

// A push ends a smooth gesture that has slowed, however long afterward it comes, and whatever comes
// between that doesn't go backward. In paging mode, the swipe law then gives the new gesture its
// page.
//
// `earlier` and `slow` are any two events in a row of the gesture, after its first. It has slowed
// in one of two ways, and a fresh swipe after a drag that did neither can be missed:
// - `slow` is labeled as momentum.
// - The fingers landed: after a gap of at least 30 ms and twice the gap before, `slow` has at most
//   a third of the size and a quarter of the speed of `earlier`.
//
// A push is two events in a row, of 8 pixels or more, that are half as large and fast again as that
// landing, or as that momentum event and the one before it. The second can't be hinted momentum.
pub fn a_push_begins_a_gesture(
  edit interpreter: Interpreter,
  earlier: Event,
  slow: Event,
  rest: [Event],
) -> Bool {
  claim if succeeds { result }

  first = next_stride(edit interpreter, earlier) else return true
  (base, slow_stride) = slowed_stride(edit interpreter, first, slow) else return true
  var last = slow_stride
  for event in rest {
    invariant is_watching(interpreter, base, last)

    next = Motion.from_event(event)
    gesture = interpreter.gesture() else return false
    if next.size() == 0 or next.direction().opposes(gesture.direction) { break }
    stride = Stride.new(next, gesture.end)
    if push_for_fresh_swipe(edit interpreter, base, last, event) { return true }
    if last.outruns(base) and stride.outruns(base) and next.hint != :momentum { return false }
    last = stride
  }

  true
}

// ---- The terms that these laws use. Read them as part of the laws.

// Unless it's a wheel's, a new gesture has no step that its distance doesn't earn, and has its
// first one if that's earned. But if hinted momentum begins it, it has no page.
fn has_own_steps(track: Track, interpreter: Interpreter, first: Motion) -> Bool {
  if interpreter.mode == :paging and first.hint == :momentum { return track.steps == 0 }
  earned = fresh_distance(track) / interpreter.step_size
  track.source == :wheel or min(earned, 1) <= track.steps <= earned
}

// An event's size, and its speed in millionths of a pixel each millisecond.
data Stride { gap: Duration, size: Length, speed: Length }

fn Stride.new(motion: Motion, after: Duration) -> Stride {
  gap = motion.time - after
  Stride { gap, size: motion.size(), speed: motion.size() * 1000 / max(gap, 1ms).micros() }
}

fn Stride.outruns(self, base: Stride) -> Bool {
  @size >= 8 * pixel and @size * 2 >= base.size * 3 and @speed * 2 >= base.speed * 3
}

// Pushes the event, and returns its stride if it moved and didn't end the gesture under way.
fn next_stride(edit interpreter: Interpreter, event: Event) -> Stride? {
  claim if succeeds and result is some(taken) { taken.is_latest(interpreter) }

  stride = Stride.new(Motion.from_event(event), try interpreter.gesture()?.end)
  if interpreter.push(event).ended is none and stride.size > 0 { stride } else { none }
}

// Pushes the event. If it fits the law, returns the stride that a push has to outrun, and its own.
fn slowed_stride(edit interpreter: Interpreter, first: Stride, slow: Event) -> (Stride, Stride)? {
  proved require first.is_latest(interpreter)

  claim if succeeds and result is some((base, last)) { is_watching(interpreter, base, last) }

  second = try next_stride(edit interpreter, slow)
  gesture = try interpreter.gesture()
  has_landed = second.gap >= max(30ms, first.gap * 2)
    and second.size * 3 <= first.size
    and second.speed * 4 <= first.speed
  if gesture.source != :smooth { return none }
  if has_landed { return (second, second) }
  if not gesture.is_momentum { return none }
  (
    Stride { ..second, size: max(first.size, second.size), speed: max(first.speed, second.speed) },
    second,
  )
}

// ---- The proofs, which add nothing to what the laws say.

// One event of `a_push_begins_a_gesture`. Returns whether it ended the gesture.
fn push_for_fresh_swipe(
  edit interpreter: Interpreter,
  base: Stride,
  last: Stride,
  event: Event,
) -> Bool {
  spec next = Motion.from_event(event)
  spec stride = Stride.new(next, (old interpreter).last_moved() else next.time)

  proved require is_watching(interpreter, base, last) and next.size() > 0
  proved require interpreter.current_track() is some(held)
    and not next.direction().opposes(held.direction)

  claim if succeeds and not result { is_watching(interpreter, base, stride) }
  claim if succeeds and last.outruns(base) and stride.outruns(base) {
    result or next.hint == :momentum
  }

  interpreter.push(event).ended is not none
}

spec fn Stride.is_latest(self, interpreter: Interpreter) -> Bool {
  interpreter.current_pace() is some(pace) and pace.is_at(@size, @speed, @gap)
}

spec fn is_watching(interpreter: Interpreter, base: Stride, last: Stride) -> Bool {
  interpreter.current_track()?.source == :smooth
    and last.is_latest(interpreter)
    and interpreter.current_pace() is some(pace)
    and pace.has_slowed_to(base.size, base.speed)
}
