// Going back to a known wheel after using the touchpad.

import wheelstream { Mode, Options }
import ./streams { Stream, known_wheel, paging, rounded_wheel, whole_pixels }

// Smaller notches aren't remembered. A notch of so many thirds may be rounded to whole pixels.
type NotchThirds = Int where 90 <= it <= 720

type Pixels = Int where 1 <= it <= 25
type Frames = Int where 1 <= it <= 40

// A swipe is cut off when its tail is below this size.
type Touch = swipe(Pixels) | drag(Pixels, Frames)

type SilenceMs = Int where 45 <= it <= 1500
type GapMs = Int where 45 <= it <= 200
type Merged = Int where 1 <= it <= 4

fn after_touch(notch: F64, touch: Touch) -> Stream {
  known = known_wheel(notch)
  match touch {
    :swipe(last) => known.swipe(F64(last))
    :drag(size, frames) => known.vertical(List.filled(frames, F64(size)))
  }
}

test "back on a known wheel, each notch is one step" (
  thirds: NotchThirds,
  touch: Touch,
  silence: SilenceMs,
  middle: List<(Merged, GapMs)>,
  gap: GapMs,
  is_back: Bool,
  mode: Mode,
) {
  notch = F64(thirds) / 3.0
  sign = if is_back { -1 } else { 1 }
  before = after_touch(notch, touch)

  // However the notches between are merged, three single ones show that it's the wheel.
  var turns = before.vertical([F64(sign) * notch], silence * 1ms)
  for (count, ms) in middle {
    turns = turns.vertical([F64(sign * count) * notch], ms * 1ms)
  }

  turns = turns.vertical([F64(sign) * notch; 3], gap * 1ms)

  steps = turns.steps(Options { mode })[before.events.size..]
  expect steps.sum() == sign * (middle.sum(turn => turn.0) + 4)
  expect steps.last() == sign
}

test "back on a known wheel, no notch is lost for being rounded to whole pixels" (
  thirds: NotchThirds,
  touch: Touch,
  silence: SilenceMs,
  gap: GapMs,
  mode: Mode,
) {
  before = after_touch(F64(thirds / 3), touch)
  amounts = whole_pixels([1; 9], thirds, parts: 3)
  turns = before.vertical(amounts[..1], silence * 1ms).vertical(amounts[1..], gap * 1ms)
  expect turns.steps(Options { mode })[before.events.size..].sum() == 9
}

test "a small notch is learned again after a rest, and its steps are made up" (
  touch: Touch,
  gap: GapMs,
  mode: Mode,
) {
  notch = each(3.0, 4.000244, 15.0, 29.0)
  before = after_touch(notch, touch).vertical([1.0]).wait(2s)
  steps = before.vertical([notch; 5], gap * 1ms).steps(Options { mode })[before.events.size..]
  expect steps.sum() == 5 and steps[3..] == [1, 1]
}

test "a wheel that cuts into a fast tail makes up for its first two notches" {
  turns = after_touch(40.0, :swipe(20)).vertical([40.0; 4], each(30ms, 80ms))
  expect turns.pages().sum() == 3 + 1 + 4
}

test "a wheel that comes back with its notches merged keeps its notch size" {
  turns = after_touch(120.0, :swipe(10)).vertical([240.0, 240.0, 240.0, 120.0], 20ms)
  expect turns.pages().sum() == 3 + 1 + 7
}

test "a nudge that divides the notch doesn't become the notch" {
  nudge = after_touch(120.0, :drag(1, 1)).wait(2s).vertical([each(15.0, 30.0)])
  expect nudge.vertical([120.0; 5], 80ms).pages().sum() == 3 + 5
}

test "a known wheel is back during a fade, though its first notch is rounded up" {
  fading = rounded_wheel(53.0).swipe(3.0)
  spin = List.filled_by(30, n => if n % 3 == 0 { 54.0 } else { 53.0 })
  expect fading.vertical([54.0], 100ms).pages() == [4, 1, 1]
  expect fading.vertical([-54.0, -53.0], 100ms).pages() == [4, 1, -2]
  expect fading.wait(65ms).vertical(spin, 35ms).pages() == [4, 1, 30]
}

type Notch = Int where 31 <= it <= 240
type Notches = Int where 1 <= it <= 6
type AnySilenceMs = Int where 0 <= it <= 300
type AnyGapMs = Int where 25 <= it <= 200

const down = (0.0, 1.0)
const up = (0.0, -1.0)
const right = (1.0, 0.0)

test "which way its first notch is rounded changes no page of a wheel that comes back" (
  notch: Notch,
  last: Pixels,
  silence: AnySilenceMs,
  count: Notches,
  gap: AnyGapMs,
) {
  size = F64(notch)
  fading = after_touch(size, :swipe(last))
  dragging = after_touch(size, :drag(last, 9))
  trembled = after_touch(size, :drag(1, 1)).wait(45ms)
  returns = [(fading, down), (fading, up), (fading, right), (dragging, up), (trembled, down)]
  for at, (before, (x, y)) in returns {
    pages = [size, size - 1.0, size + 1.0].map(first => {
      turned = before
        .moves([(x * first, y * first)], silence * 1ms)
        .moves(List.filled(count - 1, (x * size, y * size)), gap * 1ms)
      turned.steps(paging)[before.events.size..].sum().abs()
    })

    // One or two notches that cut in may turn less, but no more may be lost for their rounding.
    expect (at, pages) == (at, List.filled(3, if count < 3 { pages[0] } else { count }))
  }
}

test "a swipe that slips and goes on near the known notch isn't the wheel" {
  slipped = rounded_wheel(53.0).vertical([3.0, 8.0, 19.0, 37.0, -1.0])
  expect slipped.vertical([each(52.0, 54.0), 50.0, 47.0]).pages() == [4, 1]
}

test "a second swipe that leaps from a fade to near the known notch opens like the wheel" {
  fading = rounded_wheel(53.0).swipe(10.0)
  expect fading.vertical([11.0, 52.0, 107.0]).gestures().last()?.source == :wheel
  expect fading.vertical([11.0, 51.0, 107.0]).gestures().last()?.source == :smooth
}
