import wheelstream { Direction, Hint, Options }
import ./streams { Stream, fade, finger_hints, flick, heading, known_wheel, paging, stream }

test "a stall as the page turns doesn't turn another" {
  expect stream().vertical(flick).vertical([1011.0], 400ms).vertical(fade(19.0)).pages() == [1]
}

test "a tail carries on as momentum after a stall, whether its frames were merged or lost" {
  stalled = stream().swipe(40.0).vertical([each(520.0, 14.0)], 350ms).vertical(fade(13.0))
  expect stalled.pages() == [1]
  expect stalled.updates()[flick.size + 7..].all(update => update.gesture?.is_momentum == true)
}

test "a drag after a pause isn't taken for the end of a stall" {
  expect stream().vertical([10.0; 9]).wait(300ms).vertical([10.0; 9]).causes() == [:pause, :pause]
  expect stream().swipe(30.0).wait(300ms).vertical([2.0; 20]).pages() == [1, 1]
}

test "a known wheel's notch isn't taken for the end of a stall" {
  turns = known_wheel(120.0).vertical([10.0; 9]).vertical([120.0; 2], 300ms)
  expect turns.pages() == [3, 1, 1, 1]
}

test "a tick waits a second for a swipe that stopped at speed" {
  swipe = stream().vertical(flick)
  var interpreter = swipe.play().interpreter
  expect interpreter.tick(swipe.now + 1s) is none
  expect interpreter.tick(swipe.now + 1001ms) is not none
}

test "a stall late in a long fade doesn't let the rest of it turn a page" {
  // This tail loses 1% each frame, so at 1.5 pixels a frame it still has 150 to go.
  tail = List.filled_by(500, n => 70.0 * F64.powi(0.99, n))
  stalled = stream().vertical(flick).vertical(tail[..385]).vertical([tail[385..400].sum()], 240ms)
  expect stalled.vertical(tail[400..]).pages() == [1]
}

test "a tick doesn't wait for a usual tail that has died away" {
  swipe = stream().swipe()
  var interpreter = swipe.play().interpreter
  expect interpreter.tick(swipe.now + 201ms) is not none
}

test "a stall that most of the tail fades in doesn't turn another page" {
  stalled = stream().vertical(flick + [66.0, 60.0]).vertical([540.0], 780ms)
  expect stalled.pages() == [1]
}

test "a stall late in a tail doesn't turn another page, when steps are small" {
  stalled = stream().swipe(1.4).vertical([14.0], 250ms).vertical([1.0; 6])
  expect stalled.steps(Options { mode: :paging, step_size: 10.0 }).sum() == 1
}

test "a known wheel's rounded notch isn't taken for the end of a stall" {
  dragged = known_wheel(53.0).vertical([5.0; 9])
  expect dragged.vertical([54.0], 500ms).pages() == [3, 1, 1]
}

// How many thousandths of its speed the tail loses each frame.
type Loss = Int where 10 <= it <= 100
type StepPixels = Int where 3 <= it <= 150

test "a swipe turns one page, wherever up to a second of its frames are merged" (
  loss: Loss,
  step: StepPixels,
) {
  amounts = flick + List.filled_by(6000 / loss + 62, n => 70.0 * (1.0 - F64(loss) / 1000.0).powi(n))
  options = Options { mode: :paging, step_size: F64(step) }
  var at = 1
  while at <= amounts.size - 62 {
    for frames in [5, 13, 30, 62] {
      merged =
        stream().vertical(amounts[..at]).vertical([amounts[at..at + frames].sum()], frames * 16ms)
      expect (at, frames, merged.vertical(amounts[at + frames..]).steps(options).sum())
        == (at, frames, 1)
    }

    at += 1 + at / 8
  }
}

type Notch = Int where 31 <= it <= 240
type SilenceMs = Int where 201 <= it <= 1100

test "after a pause, a known wheel's single notch is a step, however the touchpad stopped" (
  notch: Notch,
  silence: SilenceMs,
) {
  known = known_wheel(F64(notch))
  for last in [1.0, 3.0, 10.0, 25.0, 60.0] {
    for touched in [known.swipe(last), known.vertical([2.0, 5.0] + [last + 0.5; 9])] {
      for rounding in -1..=1 {
        turned = touched.vertical([F64(notch + rounding)], silence * 1ms)
        expect turned.steps().last() == 1 and turned.steps(paging).last() == 1
      }
    }
  }
}

// The direction, distance and pages of each gesture, with this hint on every event.
fn Stream.totals(self, hint: Hint? = none) -> List<(Direction, F64, Int)> {
  @with_hint(hint)
    .gestures(paging)
    .map(gesture => (gesture.direction, gesture.distance, gesture.steps))
}

const arc = [(1.0, 3.0), (4.0, 8.0), (12.0, 19.0), (30.0, 37.0)]

test "a swipe that crosses the diagonal during a stall is one gesture" {
  stalled = stream().moves(arc).moves([(944.0, 764.0)], 304ms)
  expect stalled.moves([(29.0, 23.0), (28.0, 22.0), (26.0, 21.0)]).totals(each(finger_hints))
    == [(:down, 897.0, 1)]
}

test "a swipe whose fingers slip back just before a stall is one gesture" {
  stalled = stream().vertical(flick + [-1.0]).vertical([871.0], 304ms)
  expect stalled.vertical([26.0, 25.0, 24.0]).totals(each(finger_hints)) == [(:down, 1141.0, 1)]
}

test "a fresh swipe across a diagonal one turns its own page" {
  expect stream().moves(arc).wait(288ms).horizontal(flick + fade(70.0)).totals(each(finger_hints))
    == [(:down, 67.0, 1), (:right, 1588.0, 1)]
}

type Degrees = Int where 0 <= it < 360
type Bend = Int where -60 <= it <= 60
type StallFrames = Int where 13 <= it <= 62

// Fingers that slip for longer have slowed for as long as a fade, so what follows is a new push.
data Slip { frames: Int where 0 <= it <= 3 = 0, pixels: Int where 1 <= it <= 2 = 1 }

// A swipe's frames in whole pixels. It bends during the flick, whose fingers then slip back, and it
// coasts the way that they went before that.
fn bent_swipe(degrees: Degrees, bend: Bend, slip: Slip) -> List<(F64, F64)> {
  sizes = flick + List.filled(slip.frames, -F64(slip.pixels)) + fade(70.0)
  List.filled_by(sizes.size, at => {
    (x, y) = heading(degrees + bend * min(at, 5) / 5, sizes[at])
    (x.round(), y.round())
  })
}

// Adds these frames as one event.
fn Stream.merged(take self, frames: [(F64, F64)]) -> Stream {
  @moves([(frames.sum(frame => frame.0), frames.sum(frame => frame.1))], frames.size * 16ms)
}

fn Stream.page_count(self, hint: Hint?) -> Int { @totals(hint).sum(total => total.2.abs()) }

test "a stall neither splits a swipe nor adds a page, at any angle and through a bend or a slip" (
  degrees: Degrees,
  bend: Bend,
  slip: Slip,
  length: StallFrames,
  is_hinted: Bool,
) {
  hint: Hint? = if is_hinted { :touchpad } else { none }
  frames = bent_swipe(degrees, bend, slip)
  directions = stream().moves(frames).totals(hint).map(total => total.0)
  for at in 4..20 {
    before = stream().moves(frames[..at])
    stalled = before.merged(frames[at..at + length]).moves(frames[at + length..])
    expect (at, stalled.totals(hint).map(total => total.0)) == (at, directions)
    expect before.page_count(hint) <= stalled.page_count(hint) <= 1
  }
}

test "after a silence, a fresh swipe or each click turns its own page, whichever way it goes" (
  degrees: Degrees,
  bend: Bend,
  slip: Slip,
  next_degrees: Degrees,
  silence: SilenceMs,
) {
  stopped = stream().moves(bent_swipe(degrees, bend, slip)[..flick.size + slip.frames])
  swiped = stopped.wait(silence * 1ms).moves(bent_swipe(next_degrees, 0, Slip {}))
  expect finger_hints.all(hint => swiped.page_count(hint) == stopped.page_count(hint) + 1)
  for click in [(0.0, 120.0), (0.0, -120.0), (120.0, 0.0), (-120.0, 0.0)] {
    steps = stopped.moves([click; 3], silence * 1ms).steps(paging)
    expect steps.last_items(3).map(step => step.abs()) == [1, 1, 1]
  }
}

test "a swipe whose first event is merged is one gesture through a stall" {
  stalled = stream().vertical([196.0]).vertical([871.0], 304ms)
  expect stalled.vertical([26.0, 25.0, 24.0]).totals(each(finger_hints)) == [(:down, 1142.0, 1)]
}

test "a click or a fresh swipe after a single event turns its own page" {
  expect stream().vertical([120.0; 3], 304ms).steps(paging) == [1, 1, 1]
  expect stream().vertical([120.0]).wait(288ms).swipe().pages() == [1, 1]
}

test "a stall splits no swipe, however much of its flick came as the first event" (
  degrees: Degrees,
  bend: Bend,
  slip: Slip,
  length: StallFrames,
  is_hinted: Bool,
) {
  hint: Hint? = if is_hinted { :touchpad } else { none }
  frames = bent_swipe(degrees, bend, slip)
  for first in 4..=flick.size {
    for at in first..=flick.size + slip.frames {
      before = stream().merged(frames[..first]).moves(frames[first..at])
      stalled = before.merged(frames[at..at + length]).moves(frames[at + length..])
      expect (first, at, stalled.totals(hint).size) == (first, at, 1)
      expect before.page_count(hint) <= stalled.page_count(hint) <= 1
    }
  }
}

type ClickPixels = Int where 40 <= it <= 240

test "a new wheel's click is no swipe's start, whether clicks or a swipe come next" (
  size: ClickPixels,
  silence: SilenceMs,
  degrees: Degrees,
) {
  clicked = stream().vertical([F64(size)])
  for next in [size, size + 1, size * 2 - 2, size * 2, size * 2 + 2] {
    expect clicked.vertical([F64(next)], silence * 1ms).pages() == [1, 1]
  }

  swiped = clicked.wait(silence * 1ms).moves(bent_swipe(degrees, 0, Slip {}))
  expect swiped.page_count(none) == 2
}

test "what follows a silence is a new gesture if it bends too far, or straight to the other axis" {
  expect stream().vertical(flick).moves([(800.0, 400.0)], 304ms).pages() == [1]
  expect stream().vertical(flick).moves([(801.0, 400.0)], 304ms).pages() == [1, 1]
  expect stream().moves(arc).horizontal([944.0], 304ms).pages() == [1, 1]
}

test "a stall after a first event needs half as much again, and more than a nudge before it" {
  expect stream().vertical([200.0, 300.0], 304ms).pages() == [1]
  expect stream().vertical([200.0, 299.0], 304ms).pages() == [1, 1]
  expect stream().vertical([39.0, 120.0], 304ms).pages() == [0, 1]
}

test "fingers that have landed again haven't just slipped" {
  landed = stream().vertical(flick).vertical([-1.0], 100ms)
  expect landed.vertical([871.0], 304ms).causes() == [:pause, :pause]
}

test "a tick waits for a stall only if the movement had kept 100 pixels a second" {
  (last, wait) = each((1.6, 1001ms), (1.59, 201ms))
  slowed = stream().vertical([5.0, 20.0, last])
  var interpreter = slowed.play(paging).interpreter
  for silence in [201ms, 1000ms].filter(silence => silence < wait) {
    expect interpreter.tick(slowed.now + silence) is none
  }

  expect interpreter.tick(slowed.now + wait)?.distance == 25.0 + last
}

test "double a first event is two clicks, unless it's hinted as a touchpad's" {
  doubled = stream().vertical([200.0, 400.0], 304ms)
  expect doubled.totals() == [(:down, 200.0, 1), (:down, 400.0, 1)]
  expect doubled.totals(:touchpad) == [(:down, 600.0, 1)]
}

test "a first event of 40 pixels can be carried on over a stall, however large a step is" {
  (first, totals) = each((40.0, [(130.0, 1)][..]), (39.0, [(39.0, 0), (90.0, 0)][..]))
  options = Options { mode: :paging, step_size: 100.0 }
  gestures = stream().vertical([first, 90.0], 304ms).gestures(options)
  expect gestures.map(gesture => (gesture.distance, gesture.steps)) == totals
}
