// A known wheel whose notch grows, as it does after a zoom.

import ./streams { Stream, paging, rounded_wheel }

// The steps of each turn, when these notches come in turns of so many, with a rest after each.
fn Stream.turns(self, notches: [F64], length: Int) -> (List<Int>, F64?) {
  var turned = copy self
  for turn in notches.chunks(length) { turned = turned.vertical(turn, 80ms).wait(2s) }
  steps = turned.steps(paging)[@events.size..]
  (steps.chunks(length).map(turn => turn.sum()), turned.notch_size())
}

test "a doubled notch that's rounded is learned from single clicks, or from short turns" {
  (old_notch, new_notch) = each((53.0, 107.0), (33.0, 67.0))
  notches = List.filled_by(30, n => if n % 3 == 1 { new_notch - 1.0 } else { new_notch })
  known = rounded_wheel(old_notch)
  expect known.turns(notches, 1) == ([2, 2] + List.filled(28, 1), new_notch)
  expect known.turns(notches, 3) == ([6, 6] + List.filled(8, 3), new_notch)
}

test "merged notches in the middle of a turn count in full, however many turns have them" {
  var turns = rounded_wheel(53.0)
  for _ in 0..5 {
    turns = turns.vertical([53.0, 107.0, 106.0, 107.0, 53.0], 80ms).wait(2s)
    expect turns.steps(paging).last_items(5) == [1, 2, 2, 2, 1] and turns.notch_size() == 53.0
  }
}
