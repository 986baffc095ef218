// Rules that hold for every stream, tried on jumbles of wheels, swipes, noise and hints.

import wheelstream { BadEvent, Event, Gesture, Hint, Interpreter, Mode, Options, interpret }
import ./streams { Stream, fade, flick, paging, stream }

type Count = Int where 1 <= it <= 6
type Gap = instant | frame | notch | stall | rest

table length(gap: Gap) -> Duration {
  :instant => 0ms
  :frame   => 16ms
  :notch   => 80ms
  :stall   => 400ms
  :rest    => 3s
}

type Said = wheel(u8) | touchpad | momentum

fn Said.hint(self) -> Hint {
  match self {
    :wheel(count) => :wheel(count)
    :touchpad => :touchpad
    :momentum => :momentum
  }
}

type Piece =
  | swipe(Bool, u8)
  | wheel(i8, Count, Gap)
  | noise(i8, i8, Gap)
  | leap(i16, Gap)
  | hinted(Said, i8, Count, Gap)
  | hinted_noise(Said, i8, i8, Gap)

fn jumble(pieces: [Piece]) -> Stream {
  var all = stream()
  for piece in pieces {
    all = match piece {
      :swipe(true, last) => all.swipe(F64(last) + 1.0)
      :swipe(false, last) => all.horizontal(flick).horizontal(fade(70.0, F64(last) + 1.0))
      :wheel(notch, count, gap) => all.vertical(List.filled(count, F64(notch)), length(gap))
      :noise(x, y, gap) => all.moves([(F64(x), F64(y))], length(gap))
      :leap(y, gap) => all.vertical([F64(y)], length(gap))
      :hinted(said, y, count, gap) =>
        all.hinted(said.hint(), List.filled(count, F64(y)), length(gap))
      :hinted_noise(said, x, y, gap) =>
        all.send(Event { time: all.now + length(gap), x: F64(x), y: F64(y), hint: said.hint() })
    }
  }

  all
}

test "a gesture's updates go one way, and add up to its totals" (pieces: List<Piece>, mode: Mode) {
  var open: Gesture? = none

  // The jumble's swipes go down and right, so its mirror image has them go up and left.
  sign = each(1.0, -1.0)
  events =
    jumble(pieces).events.map(event => Event { ..event, x: sign * event.x, y: sign * event.y })
  for update in (Stream { events }).updates(Options { mode }) {
    if update.ended is not none {
      expect update.ended == open
      open = none
    }

    if update.gesture is some(gesture) {
      expect gesture.direction == (open?.direction else gesture.direction)
      expect gesture.steps == (open?.steps else 0) + update.steps
      expect gesture.distance == (open?.distance else 0.0) + update.distance
      coasted = if gesture.is_momentum { update.distance } else { 0.0 }
      expect gesture.momentum_distance == (open?.momentum_distance else 0.0) + coasted
      expect update.steps * gesture.direction.sign >= 0
      expect update.distance * F64(gesture.direction.sign) >= 0.0
    } else {
      expect open is none and update.steps == 0 and update.distance == 0.0
    }

    open = update.gesture
  }
}

test "a smooth gesture's steps follow from its distance" (pieces: List<Piece>) {
  // A swipe that begins with a known wheel's notch keeps that notch's step.
  var interpreter = Interpreter.new(), notches = 0
  for event in jumble(pieces).events {
    update = interpreter.push(event)
    if update.ended is not none { notches = 0 }
    gesture = update.gesture else continue
    if gesture.source == :wheel { notches = gesture.steps.abs() }
    if gesture.source == :smooth {
      expect notches <= 1
      earned = max(F64(notches), (gesture.distance.abs() / 40.0).floor())
      if F64(gesture.steps.abs()) == earned { continue }

      // Only an event that may be the known wheel's puts steps off, and it takes one for each
      // notch.
      expect event.hint is none or not has_moved(event)
      notch = interpreter.notch_size() else panic("a known wheel")
      size = max(event.x.abs(), event.y.abs())
      count = F64(update.steps.abs())
      expect F64(gesture.steps.abs()) < earned
      expect notch >= 30.0 and (size - count * notch).abs() <= min(count, 4.0)
    }
  }
}

test "a stream in lines makes the same gestures as in pixels" (pieces: List<Piece>, mode: Mode) {
  pixels = jumble(pieces)
  lines = pixels.events.map(event => Event {
    ..event,
    x: event.x / 40.0,
    y: event.y / 40.0,
    unit: :lines,
  })

  expect interpret(lines, Options { mode }) == pixels.gestures(Options { mode })
}

test "ticks and refused events don't change the gestures" (pieces: List<Piece>, mode: Mode) {
  var interpreter = Interpreter.new(Options { mode }), gestures = List<Gesture>()
  for event in jumble(pieces).events {
    expect interpreter.push(Event { time: event.time + 1h, x: 5.0, y: F64.nan() }) fails :not_finite
    if interpreter.tick(event.time) is some(ended) { gestures.push(ended) }
    if interpreter.push(event).ended is some(ended) { gestures.push(ended) }
  }

  if interpreter.finish() is some(ended) { gestures.push(ended) }
  expect gestures == jumble(pieces).gestures(Options { mode })
}

test "any event at all is either taken or refused" (events: List<Event>, options: Options) {
  var interpreter = Interpreter.new(options) catch _ { Interpreter.new() }
  for event in events {
    before = interpreter.gesture()
    after = interpreter.push(event).gesture catch _ { before }
    expect interpreter.gesture() == after
  }
}

test "a recording fails just as the first push that's refused does" (
  pieces: List<Piece>,
  events: List<Event>,
) {
  recording = jumble(pieces).events + events
  var interpreter = Interpreter.new(), refusal: BadEvent? = none
  for event in recording {
    _ = interpreter.push(event) catch e {
      refusal = e
      break
    }
  }

  var failure: BadEvent? = none
  _ = interpret(recording) catch BadEvent(e) { failure = e }
  expect failure == refusal
}

fn has_moved(event: Event) -> Bool { event.x != 0.0 or event.y != 0.0 }

test "a hint is believed, and leaves the notch size alone" (pieces: List<Piece>, mode: Mode) {
  var interpreter = Interpreter.new(Options { mode })
  for event in jumble(pieces).events {
    notch = interpreter.notch_size()
    gesture = interpreter.push(event).gesture
    hint = event.hint else continue
    expect interpreter.notch_size() == notch
    if not has_moved(event) { continue }
    match hint {
      :wheel(_) => expect gesture?.source == :wheel
      :touchpad => expect gesture is none or gesture?.source == :smooth
      :momentum =>
        expect gesture is none or (gesture?.source == :smooth and gesture?.is_momentum == true)
    }
  }
}

test "a hinted wheel has a step for each 120 counts since a gesture last went another way" (
  pieces: List<Piece>,
  mode: Mode,
) {
  var interpreter = Interpreter.new(Options { mode }), counts = 0, steps = 0
  var latest: Gesture? = none
  for event in jumble(pieces).events {
    _ = interpreter.tick(event.time)
    update = interpreter.push(event)
    gesture = update.gesture else continue
    if gesture.direction != latest?.direction {
      counts = 0
      steps = 0
    }

    latest = gesture
    if event.hint is some(:wheel(count)) {
      if has_moved(event) { counts += count }
      steps += update.steps * gesture.direction.sign
      expect steps == counts / 120
    }
  }
}

test "hinted momentum only turns a page that the fingers just before it haven't" (
  pieces: List<Piece>,
) {
  var interpreter = Interpreter.new(paging), is_page_due = false
  for event in jumble(pieces).events {
    update = interpreter.push(event)
    if event.hint != :momentum {
      if has_moved(event) {
        is_page_due = update.gesture?.steps == 0 and update.gesture?.source != :wheel
      }
    } else if update.steps != 0 {
      expect is_page_due and update.steps.abs() == 1
      is_page_due = false
    }
  }
}

test "a change of hint, other than to momentum, only differs from a rest in its cause" (
  pieces: List<Piece>,
  mode: Mode,
) {
  mixed = Stream { events: jumble(pieces).events.filter(has_moved) }
  var rested = stream(), delay = 0s, previous: Hint? = none
  for event in mixed.events {
    hint = if event.hint is some(:wheel(_)) { Hint.wheel(0) } else { event.hint }
    if hint != previous and hint != :momentum { delay += 2s }
    previous = hint
    rested = rested.send(Event { ..event, time: event.time + delay })
  }

  expect mixed.steps(Options { mode }) == rested.steps(Options { mode })
  expect mixed.gestures(Options { mode }).map(without_timing)
    == rested.gestures(Options { mode }).map(without_timing)
}

fn without_timing(gesture: Gesture) -> Gesture {
  Gesture { ..gesture, cause: :pause, start: 0s, end: 0s }
}
