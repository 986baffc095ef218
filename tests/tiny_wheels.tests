// Wheels with a notch under 10 pixels, whose merged notches look like the start of a swipe.

import wheelstream { Mode, Options }
import ./streams { known_wheel, paging }

test "a tiny wheel that starts with merged notches stays known, and makes up its steps" {
  options = each(Options {}, paging)
  turns = known_wheel(4.0).vertical([8.0, 4.0, 4.0, 4.0, 4.0], 80ms)
  steps = turns.steps(options)[3..]
  expect steps[..4].sum() == 5 and steps[4] == 1
  expect turns.play(options).notch_sizes[3..].all(size => size == 4.0)
}

test "a tiny wheel that merges notches after its first one makes up its steps" {
  turns = known_wheel(4.0).vertical([-4.0, -12.0, -4.0, -8.0, -4.0, -4.0], 45ms)
  steps = turns.steps(each(Options {}, paging))[3..]
  expect steps[0] == -1 and steps[..5].sum() == -8 and steps[5] == -1
}

test "whole notches at a touchpad's rate are a swipe" {
  swipe = known_wheel(4.0).vertical([8.0, 12.0, 20.0, 32.0, 28.0, 24.0], each(16ms, 44ms))
  expect swipe.steps(paging)[3..] == [0, 0, 1, 0, 0, 0]
}

test "a multiple that keeps coming is learned as the new notch" {
  (amounts, gap, steps) = each(
    ([8.0, 8.0, 8.0, 8.0], 80ms, [0, 0, 3, 1]),
    ([4.0, 8.0, 8.0, 8.0], 80ms, [1, 0, 0, 2]),
    ([8.0, 16.0, 8.0, 8.0], 80ms, [0, 0, 0, 5]),
    ([8.0, 8.0, 8.0, 8.0], 2s, [0, 0, 1, 1]),
  )

  turns = known_wheel(4.0).vertical(amounts, gap)
  expect turns.steps(each(Options {}, paging))[3..] == steps
  expect turns.notch_size() == 8.0
}

test "a large multiple of a tiny notch is learned, though its own multiples are rounded" {
  expect known_wheel(3.0).vertical([33.0, 102.0, 33.0, 33.0], 50ms).notch_size() == 33.0
}

test "later in an opening, only equal amounts that leap out of a fade are a new notch" {
  slowing = known_wheel(4.0).vertical([40.0, 36.0, 32.0, 28.0, 24.0, 20.0, 16.0, 12.0, 8.0], 80ms)
  expect slowing.vertical([40.0, 40.0, 40.0], 80ms).notch_size() == 40.0
  expect slowing.vertical([40.0, 80.0, 40.0, 40.0], 80ms).notch_size() == 4.0
}

test "an opening that strays from the notch, its direction or a wheel's rate is a touchpad's" {
  (amount, gap) =
    each(((0.0, 13.0), 80ms), ((1.0, 12.0), 80ms), ((0.0, -12.0), 80ms), ((0.0, 12.0), 44ms))
  strayed = known_wheel(4.0).vertical([8.0, 4.0], 80ms).moves([amount], gap)
  expect strayed.gestures().last()?.source == :smooth
  expect strayed.vertical([4.0; 3], 80ms).play().notch_sizes[5..].all(size => size is none)
}

test "a slow swipe in whole notches turns one page, short of a third single notch" {
  swipe = known_wheel(4.0).vertical([8.0, 32.0, 60.0, 40.0, 20.0, 8.0, 4.0, 4.0, 2.0, 1.0], 50ms)
  expect swipe.pages() == [3, 1]
}

test "a tiny wheel stays known through a pause or a stall in its opening" {
  silence = each(201ms, 300ms, 2s)
  first = each(4.0, 8.0)
  turns = known_wheel(4.0)
    .vertical([12.0, 4.0], 80ms)
    .vertical([first], silence)
    .vertical([8.0, 4.0, 4.0, 4.0], 80ms)

  // With steps this small, the opening hasn't come to rest, so a short silence is a stall.
  options = Options { step_size: 10.0 }
  expect turns.play(options).notch_sizes[3..].all(size => size == 4.0)
  notches = if first == 4.0 { 6 } else { 7 }
  expect turns.steps(options)[5..].sum() == notches + if silence < 1s { 3 } else { 0 }
}

type NotchQuarters = Int where 12 <= it <= 39
type GapMs = Int where 45 <= it <= 200
type StepPixels = Int where 1 <= it <= 150
type Merged = Int where 2 <= it <= 5000
type Turn = single | merged(Merged)

table notches_in(turn: Turn) -> Int {
  :single        => 1
  :merged(count) => count
}

test "a tiny wheel never has more steps than notches, and has as many from its third single one" (
  quarters: NotchQuarters,
  drawn: List<(Turn, GapMs)>,
  step: StepPixels,
  mode: Mode,
) {
  notch = F64(quarters) / 4.0
  (x, y) = each((0.0, 1.0), (0.0, -1.0), (1.0, 0.0), (-1.0, 0.0))
  counts = drawn.map(((turn, _)) => notches_in(turn)) + [1, 1, 1, 3]
  var turns = known_wheel(notch)
  for at, count in counts {
    size = F64(count) * notch
    turns = turns.moves([(size * x, size * y)], (drawn.get(at)?.1 else 45) * 1ms)
  }

  options = Options { mode, step_size: F64(step) }
  steps = turns.steps(options)[3..].map(taken => if x + y < 0.0 { -taken } else { taken })
  sizes = turns.play(options).notch_sizes[3..]
  for at, size in sizes {
    sent = counts[..=at]
    expect steps[at] >= 0 and steps[..=at].sum() <= sent.sum()
    if sent.count(count => count == 1) >= 3 {
      expect size == notch and steps[..=at].sum() == sent.sum()
    } else if size != notch {
      // Only three events in a row that are made of one multiple can replace the notch. As with
      // any wheel, one of 30 pixels or more may be rounded.
      learned = ((size else panic("the wheel is forgotten")) * 4.0).to_int() else panic("a size")
      expect learned > quarters and at >= 2
      expect learned % quarters == 0
      rounding = if learned >= 30 * 4 { 4 * 4 } else { 0 }
      for count in sent.last_items(3) {
        expect count > 1 and (count * quarters + rounding) % learned <= rounding * 2
      }

      return
    }
  }
}
