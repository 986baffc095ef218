// Rules that hold for every stream, tried on jumbles of wheels, swipes, noise and hints.

import wheelstream { BadEvent, Event, Gesture, Hint, Interpreter, Mode, Options, interpret }
import ./streams { Stream, fade, flick, paging, stream }

type Count = Int where 1 <= it <= 6
type Gap = instant | frame | notch | stall | rest

table length(gap: Gap) -> Duration {
  :instant => 0ms
  :frame   => 16ms
  :notch   => 80ms
  :stall   => 400ms
  :rest    => 3s
}

type Said = wheel(u8) | touchpad | momentum

fn Said.hint(self) -> Hint {
  match self {
    :wheel(count) => :wheel(count)
    :touchpad => :touchpad
    :momentum => :momentum
  }
}

type Piece =
  | swipe(Bool, u8)
  | wheel(i8, Count, Gap)
  | noise(i8, i8, Gap)
  | leap(i16, Gap)
  | hinted(Said, i8, Count, Gap)
  | hinted_noise(Said, i8, i8, Gap)

fn jumble(pieces: [Piece]) -> Stream {
  var all = stream()
  for piece in pieces {
    all = match piece {
      :swipe(true, last) => all.swipe(F64(last) + 1.0)
      :swipe(false, last) => all.horizontal(flick).horizontal(fade(70.0, F64(last) + 1.0))
      :wheel(notch, count, gap) => all.vertical(List.filled(count, F64(notch)), length(gap))
      :noise(x, y, gap) => all.moves([(F64(x), F64(y))], length(gap))
      :leap(y, gap) => all.vertical([F64(y)], length(gap))
      :hinted(said, y, count, gap) =>
        all.hinted(said.hint(), List.filled(count, F64(y)), length(gap))
      :hinted_noise(said, x, y, gap) =>
        all.send(Event { time: all.now + length(gap), x: F64(x), y: F64(y), hint: said.hint() })
    }
  }

  all
}

test "a gesture's updates go one way, and add up to its totals" (pieces: List<Piece>, mode: Mode) {
  var open: Gesture? = none

  // The jumble's swipes go down and right, so its mirror image has them go up and left.
  sign = each(1.0, -1.0)
  events =
    jumble(pieces).events.map(event => Event { ..event, x: sign * event.x, y: sign * event.y })
  for update in (Stream { events }).updates(Options { mode }) {
    if update.ended is not none {
      expect update.ended == open
      open = none
    }

    if update.gesture is some(gesture) {
      expect gesture.direction == (open?.direction else gesture.direction)
      expect gesture.steps == (open?.steps else 0) + update.steps
      expect gesture.distance == (open?.distance else 0.0) + update.distance
      coasted = if gesture.is_momentum { update.distance } else { 0.0 }
      expect gesture.momentum_distance == (open?.momentum_distance else 0.0) + coasted
      expect update.steps * gesture.direction.sign >= 0
      expect update.distance * F64(gesture.direction.sign) >= 0.0
    } else {
      expect open is none and update.steps == 0 and update.distance == 0.0
    }

    open = update.gesture
  }
}

test "a smooth gesture's steps follow from its distance" (pieces: List<Piece>) {
  // A swipe that begins with a known wheel's notch keeps that notch's step.
  var interpreter = Interpreter.new(), notches = 0
  for event in jumble(pieces).events {
    update = interpreter.push(event)
    if update.ended is not none { notches = 0 }
    gesture = update.gesture else continue
    if gesture.source == :wheel { notches = gesture.steps.abs() }
    if gesture.source == :smooth {
      expect notches <= 1
      earned = max(F64(notches), (gesture.distance.abs() / 40.0).floor())
      if F64(gesture.steps.abs()) == earned { continue }

      // Only an event that may be the known wheel's puts steps off, and it takes one for each
      // notch.
      expect event.hint is none or not has_moved(event)
      notch = interpreter.notch_size() else panic("a known wheel")
      size = max(event.x.abs(), event.y.abs())
      count = F64(update.steps.abs())
      expect F64(gesture.steps.abs()) < earned
      expect notch >= 30.0 and (size - count * notch).abs() <= min(count, 4.0)
    }
  }
}

test "a stream in lines makes the same gestures as in pixels" (pieces: List<Piece>, mode: Mode) {
  pixels = jumble(pieces)
  lines = pixels.events.map(event => Event {
    ..event,
    x: event.x / 40.0,
    y: event.y / 40.0,
    unit: :lines,
  })

  expect interpret(lines, Options { mode }) == pixels.gestures(Options { mode })
}

test "ticks and refused events don't change the gestures" (pieces: List<Piece>, mode: Mode) {
  var interpreter = Interpreter.new(Options { mode }), gestures = List<Gesture>()
  for event in jumble(pieces).events {
    expect interpreter.push(Event { time: event.time + 1h, x: 5.0, y: F64.nan() }) fails :not_finite
    if interpreter.tick(event.time) is some(ended) { gestures.push(ended) }
    if interpreter.push(event).ended is some(ended) { gestures.push(ended) }
  }

  if interpreter.finish() is some(ended) { gestures.push(ended) }
  expect gestures == jumble(pieces).gestures(Options { mode })
}

test "any event at all is either taken or refused" (events: List<Event>, options: Options) {
  var interpreter = Interpreter.new(options) catch _ { Interpreter.new() }
  for event in events {
    before = interpreter.gesture()
    after = interpreter.push(event).gesture catch _ { before }
    expect interpreter.gesture() == after
  }
}

test "a recording fails just as the first push that's refused does" (
  pieces: List<Piece>,
  events: List<Event>,
) {
  recording = jumble(pieces).events + events
  var interpreter = Interpreter.new(), refusal: BadEvent? = none
  for event in recording {
    _ = interpreter.push(event) catch e {
      refusal = e
      break
    }
  }

  var failure: BadEvent? = none
  _ = interpret(recording) catch BadEvent(e) { failure = e }
  expect failure == refusal
}

fn has_moved(event: Event) -> Bool { event.x != 0.0 or event.y != 0.0 }

test "a hint is believed, and leaves the notch size alone" (pieces: List<Piece>, mode: Mode) {
  var interpreter = Interpreter.new(Options { mode })
  for event in jumble(pieces).events {
    notch = interpreter.notch_size()
    gesture = interpreter.push(event).gesture
    hint = event.hint else continue
    expect interpreter.notch_size() == notch
    if not has_moved(event) { continue }
    match hint {
      :wheel(_) => expect gesture?.source == :wheel
      :touchpad => expect gesture is none or gesture?.source == :smooth
      :momentum =>
        expect gesture is none or (gesture?.source == :smooth and gesture?.is_momentum == true)
    }
  }
}

test "a hinted wheel has a step for each 120 counts since a gesture last went another way" (
  pieces: List<Piece>,
  mode: Mode,
) {
  var interpreter = Interpreter.new(Options { mode }), counts = 0, steps = 0
  var latest: Gesture? = none
  for event in jumble(pieces).events {
    _ = interpreter.tick(event.time)
    update = interpreter.push(event)
    gesture = update.gesture else continue
    if gesture.direction != latest?.direction {
      counts = 0
      steps = 0
    }

    latest = gesture
    if event.hint is some(:wheel(count)) {
      if has_moved(event) { counts += count }
      steps += update.steps * gesture.direction.sign
      expect steps == counts / 120
    }
  }
}

test "hinted momentum only turns a page that the fingers just before it haven't" (
  pieces: List<Piece>,
) {
  var interpreter = Interpreter.new(paging), is_page_due = false
  for event in jumble(pieces).events {
    update = interpreter.push(event)
    if event.hint != :momentum {
      if has_moved(event) {
        is_page_due = update.gesture?.steps == 0 and update.gesture?.source != :wheel
      }
    } else if update.steps != 0 {
      expect is_page_due and update.steps.abs() == 1
      is_page_due = false
    }
  }
}

test "a change of hint, other than to momentum, only differs from a rest in its cause" (
  pieces: List<Piece>,
  mode: Mode,
) {
  mixed = Stream { events: jumble(pieces).events.filter(has_moved) }
  var rested = stream(), delay = 0s, previous: Hint? = none
  for event in mixed.events {
    hint = if event.hint is some(:wheel(_)) { Hint.wheel(0) } else { event.hint }
    if hint != previous and hint != :momentum { delay += 2s }
    previous = hint
    rested = rested.send(Event { ..event, time: event.time + delay })
  }

  expect mixed.steps(Options { mode }) == rested.steps(Options { mode })
  expect mixed.gestures(Options { mode }).map(without_timing)
    == rested.gestures(Options { mode }).map(without_timing)
}

fn without_timing(gesture: Gesture) -> Gesture {
  Gesture { ..gesture, cause: :pause, start: 0s, end: 0s }
}

type StepPixels = Int where 1 <= it <= 150
type Spacing = Int where 1 <= it <= 12

// New settings, and how many events they last for.
data Change { mode: Mode, step: StepPixels, events: Spacing }

// The change that comes just before each event, if any. The drawn ones repeat to the stream's end.
fn schedule(changes: [Change], events: Size) -> List<Change?> {
  var slots: List<Change?> = [none]
  for change in changes {
    slots.push(change)
    slots.grow_by(change.events - 1, none)
  }

  List.filled_by(events, at => slots[at % slots.size])
}

test "through any changes, a smooth gesture's steps follow from its distance since the latest" (
  pieces: List<Piece>,
  changes: List<Change>,
) {
  var interpreter = Interpreter.new(), mode = Mode.scrolling, step = 40.0

  // What all events have sent since the latest change, and the steps that weren't a wheel's.
  var sent = 0.0, smooth_steps = 0

  // The gesture's distance and steps since then, and all of its steps in paging mode.
  var distance = 0.0, steps = 0, pages = 0

  // Whether some of that distance may be from before the change, or some of those steps a notch's.
  var is_mixed = false, has_just_changed = false

  events = jumble(pieces).events
  for at, slot in schedule(changes, events.size) {
    before = interpreter.gesture()
    if slot is some(change) and (change.mode, F64(change.step)) != (mode, step) {
      notch = interpreter.notch_size()
      mode = change.mode
      step = F64(change.step)
      interpreter.change_settings(mode, step)
      expect interpreter.gesture() == before and interpreter.notch_size() == notch
      sent = 0.0
      smooth_steps = 0
      distance = 0.0
      steps = 0
      is_mixed = false
      has_just_changed = true
    }

    event = events[at]
    update = interpreter.push(event)
    size = max(event.x.abs(), event.y.abs())
    sent += size
    gesture = update.gesture else continue
    if before is none or update.ended is not none {
      distance = 0.0
      steps = 0
      pages = 0
      along = if gesture.direction.axis == :vertical { event.y } else { event.x }
      is_mixed = has_just_changed and update.distance.abs() > along.abs()
      has_just_changed = false
    } else {
      expect gesture.steps == (before?.steps else 0) + update.steps
      expect gesture.distance == (before?.distance else 0.0) + update.distance
    }

    distance += update.distance.abs()
    steps += update.steps.abs()
    if mode == :paging { pages += update.steps.abs() }
    if gesture.source == :wheel {
      is_mixed = true
      continue
    }

    smooth_steps += update.steps.abs()
    expect F64(smooth_steps) * step <= sent and pages <= 1
    if is_mixed or size == 0.0 { continue }
    earned = (distance / step).floor()
    expect F64(steps) <= earned
    may_put_off = event.hint is none and interpreter.notch_size() is not none
    if mode == :scrolling and gesture.source == :smooth and not may_put_off {
      expect F64(steps) == earned
    }
  }
}

test "changes that are refused, or are to the settings in force, don't change the updates" (
  pieces: List<Piece>,
  mode: Mode,
  step: StepPixels,
) {
  options = Options { mode, step_size: F64(step) }
  var interpreter = Interpreter.new(options)
  events = jumble(pieces).events
  for at, update in jumble(pieces).updates(options) {
    for other in Mode.all {
      expect interpreter.change_settings(other, 0.0) fails :step_size
    }

    interpreter.change_settings(mode, options.step_size)
    expect interpreter.push(events[at]) == update
  }
}

type Notch = Int where 3 <= it <= 240
type GapMs = Int where 45 <= it <= 200

test "through any changes, a wheel is recognized and has a step for each notch" (
  notch: Notch,
  gap: GapMs,
  changes: List<Change>,
) {
  // It's learned, goes back after a rest, and then cuts into a drag.
  size = F64(notch)
  turns = stream().vertical([size; 4], gap * 1ms).wait(2s).vertical([-size; 2], gap * 1ms)
  cut_in = turns.wait(2s).vertical([2.0, 5.0, 7.0]).vertical([size; 3], gap * 1ms)
  events = if notch >= 30 { cut_in.events } else { turns.events }

  var interpreter = Interpreter.new(), steps = List<Int>()
  for at, slot in schedule(changes, events.size) {
    if slot is some(change) { interpreter.change_settings(change.mode, F64(change.step)) }
    steps.push(interpreter.push(events[at]).steps)
    if at >= 2 { expect interpreter.notch_size() == size }
  }

  expect steps[..3].sum() == 3 and steps[3..6] == [1, -1, -1]
  if notch >= 30 { expect steps[9..].sum() == 3 }
}
