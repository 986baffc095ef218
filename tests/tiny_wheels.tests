// Wheels with a notch under 10 pixels, whose merged notches look like the start of a swipe.

import wheelstream { Interpreter, Options }
import ./streams { Stream, paging, stream }

fn known_wheel(notch: F64) -> Stream { stream().vertical([notch; 3], 80ms).wait(2s) }

// The notch size after each event.
fn notch_sizes(turns: Stream, options: Options = Options {}) -> List<F64?> {
  var interpreter = Interpreter.new(options), sizes = List<F64?>()
  for event in turns.events {
    _ = interpreter.push(event)
    sizes.push(interpreter.notch_size())
  }

  sizes
}

test "a tiny wheel that starts with merged notches stays known, and makes up its steps" {
  options = each(Options {}, paging)
  turns = known_wheel(4.0).vertical([8.0, 4.0, 4.0, 4.0, 4.0], 80ms)
  steps = turns.steps(options)[3..]
  expect steps[..4].sum() == 5 and steps[4] == 1
  expect notch_sizes(turns, options)[3..].all(size => size == 4.0)
}

test "so does one that merges them after its first notch" {
  turns = known_wheel(4.0).vertical([-4.0, -12.0, -4.0, -8.0, -4.0, -4.0], 45ms)
  steps = turns.steps(each(Options {}, paging))[3..]
  expect steps[0] == -1 and steps[..5].sum() == -8 and steps[5] == -1
}

test "whole notches at a touchpad's rate are a swipe" {
  swipe = known_wheel(4.0).vertical([8.0, 12.0, 20.0, 32.0, 28.0, 24.0], each(16ms, 44ms))
  expect swipe.steps(paging)[3..] == [0, 0, 1, 0, 0, 0]
}

test "a multiple that keeps coming is learned as the new notch" {
  (amounts, gap, steps) = each(
    ([8.0, 8.0, 8.0, 8.0], 80ms, [0, 0, 3, 1]),
    ([4.0, 8.0, 8.0, 8.0], 80ms, [1, 0, 0, 2]),
    ([8.0, 16.0, 8.0, 8.0], 80ms, [0, 0, 0, 5]),
    ([8.0, 8.0, 8.0, 8.0], 2s, [0, 0, 1, 1]),
  )

  turns = known_wheel(4.0).vertical(amounts, gap)
  expect turns.steps(each(Options {}, paging))[3..] == steps
  expect notch_sizes(turns).last() == 8.0
}
