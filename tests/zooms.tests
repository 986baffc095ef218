// A known wheel whose notch grows, as it does after a zoom.

import ./streams { Stream, known_wheel, paging, rounded_wheel, stream, whole_pixels }

// The steps of each turn, when these notches come in turns of so many, with a rest after each.
fn Stream.turns(self, notches: [F64], length: Int) -> (List<Int>, F64?) {
  var turned = copy self
  for turn in notches.chunks(length) { turned = turned.vertical(turn, 80ms).wait(2s) }
  steps = turned.steps(paging)[@events.size..]
  (steps.chunks(length).map(turn => turn.sum()), turned.notch_size())
}

test "a doubled notch that's rounded is learned from single clicks, or from short turns" {
  (old_notch, new_notch) = each((53.0, 107.0), (33.0, 67.0))
  notches = List.filled_by(30, n => if n % 3 == 1 { new_notch - 1.0 } else { new_notch })
  known = rounded_wheel(old_notch)
  expect known.turns(notches, 1) == ([2, 2] + List.filled(28, 1), new_notch)
  expect known.turns(notches, 3) == ([6, 6] + List.filled(8, 3), new_notch)
}

test "merged notches in the middle of a turn count in full, however many turns have them" {
  var turns = rounded_wheel(53.0)
  for _ in 0..5 {
    turns = turns.vertical([53.0, 107.0, 106.0, 107.0, 53.0], 80ms).wait(2s)
    expect turns.steps(paging).last_items(5) == [1, 2, 2, 2, 1] and turns.notch_size() == 53.0
  }
}

// This is today's behavior, and the open question in NOTES.md. The drawn test below asks for more,
// so a long search of it can fail with such a notch.
test "a notch under a step that's rounded both ways in turn can take seven clicks to learn" {
  clicks = [38.0, 39.0, 38.0, 39.0, 39.0, 38.0, 39.0, 38.0, 39.0]
  before = each(stream(), known_wheel(12.0))
  expect before.turns(clicks, 1) == ([0, 0, 0, 0, 0, 0, 1, 1, 1], 39.0)
}

type NotchHundredths = Int where 1000 <= it <= 15000
type Hundredths = Int where 0 <= it <= 99
type Zoom = Int where 2 <= it <= 8
type TurnLength = Int where 1 <= it <= 5

test "however a larger notch is rounded, each is one step from the sixth turn on" (
  old_notch: NotchHundredths,
  zoom: Zoom,
  carried: Hundredths,
  length: TurnLength,
) {
  // A notch under 30 pixels has to be exact. Round ones are read most strictly, so try those too.
  for whole in [old_notch / 100 * 100, old_notch / 1000 * 1000] {
    for fraction in [0, 25, 33, 50, old_notch % 100] {
      before = if whole < 3000 { whole } else { whole + fraction }
      after = if whole * zoom < 3000 { whole * zoom } else { (whole + fraction) * zoom }
      known = stream().vertical(whole_pixels([1; 8], before, 100, carried), 80ms).wait(2s)
      notches = whole_pixels(List.filled(9 * length, 1), after, 100, carried)
      (steps, learned) = known.turns(notches, length)
      expect (before, after, steps[5..]) == (before, after, [length; 4][..])
      expect ((learned else 0.0) - F64(after) / 100.0).abs() < 1.0
    }
  }
}
