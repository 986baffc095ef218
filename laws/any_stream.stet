// Any stream. That a refused event changes nothing, and that no call panics, are claimed in
// wheelstream.stet.

part of proved

// An event is taken if its amounts are at most a million, any count is in range, it's no older than
// the event before it, and the gesture under way isn't already 8 billion pixels long. With none
// before it, any time does.
pub fn a_valid_event_is_taken(
  edit interpreter: Interpreter,
  earlier: Event?,
  event: Event,
) -> Bool {
  claim result

  if earlier is some(before) {
    _ = interpreter.push(before) catch _ { return true }
    if event.time < before.time { return true }
  } else {
    _ = interpreter.finish()
  }

  if event.hint is some(:wheel(count)) and not (0 <= count <= 120_000) { return true }
  is_measurable = -1e6 <= event.x <= 1e6 and -1e6 <= event.y <= 1e6
  distance = interpreter.current_track()?.distance else 0
  if not is_measurable or distance >= 8_000_000_000 * pixel { return true }
  _ = interpreter.push(event) catch _ { return false }
  true
}

// An update's steps are what its gesture's total grew by, and never go against the gesture. A
// gesture keeps its direction until it's reported as ended.
pub fn steps_add_up(edit interpreter: Interpreter, event: Event) -> Bool {
  claim if succeeds { result }

  before = interpreter.gesture()
  update = interpreter.push(event)
  if update.ended is some(ended) and before?.steps != ended.steps { return false }
  continued = if update.ended is none { before } else { none }
  after = update.gesture else return continued is none and update.steps == 0
  after.steps == (continued?.steps else 0) + update.steps
    and after.direction == (continued?.direction else after.direction)
    and update.steps * after.direction.sign >= 0
}

// An update's distance is what its gesture's grew by, before each is rounded to a float. A gesture
// is reported as ended just as it was last seen.
pub fn distances_add_up(edit interpreter: Interpreter, event: Event) -> Update {
  spec before = (old interpreter).current_track()

  claim if succeeds and result.ended is not none {
    identical(result.ended, (old interpreter).gesture())
  }

  claim if succeeds and interpreter.current_track() is none { identical(result.distance, 0.0) }
  claim if succeeds and interpreter.current_track() is some(after) {
    start = if result.ended is none { before?.distance else 0 } else { 0 }
    sign = after.direction.sign
    after.distance >= start
      and identical(result.distance, to_pixels(sign * (after.distance - start)))
      and identical(after.gesture().distance, to_pixels(sign * after.distance))
  }

  // Its momentum distance has the same sign, and grows by just the updates that are labeled so.
  claim if succeeds and interpreter.current_track() is some(after) {
    continued = if result.ended is none { before } else { none }
    moved = if after.gesture().is_momentum {
      after.distance - (continued?.distance else 0)
    } else {
      0
    }

    after.momentum_distance == (continued?.momentum_distance else 0) + moved
      and identical(
        after.gesture().momentum_distance,
        to_pixels(after.direction.sign * after.momentum_distance),
      )
  }

  interpreter.push(event)
}
