import wheelstream { Event, Interpreter, Options }
import ./streams { fade, known_wheel, paging, stream, whole_pixels }

test "ten notches are ten steps, whatever their size and the mode" {
  notch = each(3.0, 4.000244, 15.0, 53.0, 100.0, 120.0)
  steps = stream().vertical([notch; 10], 60ms).steps(each(Options {}, paging))
  expect steps[..3].sum() == 3 and steps[3..] == [1; 7]
}

test "a usual wheel steps from its very first notch" {
  expect stream().vertical([each(40.0, 120.0); 4], 1s).steps(each(Options {}, paging)) == [1; 4]
}

test "the notch size is reported, and outlasts a finish" {
  var interpreter = Interpreter.new()
  for n in 0..3 {
    expect interpreter.notch_size() is none
    _ = interpreter.push(Event { time: n * 50ms, y: 1.0, unit: :lines })
  }

  expect interpreter.finish()?.source == :wheel
  expect interpreter.notch_size() == 40.0
}

test "a recognized wheel steps for each notch, at any speed and in any direction" {
  notch = each(15.0, 53.0, 120.0)
  gap = each(0ms, 4ms, 90ms, 3s)
  turns = known_wheel(notch).vertical([3.0, 1.0, -1.0, -7.0, 1.0].map(n => n * notch), gap)
  expect turns.horizontal([-notch], gap).steps(paging)[3..] == [3, 1, -1, -7, 1, -1]
}

test "notches that are rounded to whole pixels don't drift" {
  var amounts = List<F64>()
  for _ in 0..200 { amounts.extend([53.0, 54.0, 53.0]) }
  expect stream().vertical(amounts, 40ms).pages() == [600]
}

test "a wheel that spins down has no momentum, and spinning it up isn't a push" {
  spin = known_wheel(100.0)
    .vertical([9.0, 7.0, 5.0, 4.0, 3.0, 2.0, 1.0, 1.0, 6.0, 8.0].map(n => n * 100.0))
  expect spin.pages() == [3, 46]
  expect spin.gestures()[1].momentum_distance == 0.0
}

test "a swipe after a wheel turns one page, even if it starts at the size of a notch" {
  expect known_wheel(each(3.0, 19.0, 120.0)).swipe().pages() == [3, 1]
  expect known_wheel(120.0).vertical(fade(120.0)).pages() == [3, 1]
}

test "a change of device begins a new gesture without a pause" {
  mixed = stream().vertical([120.0; 4], 80ms).swipe(10.0).vertical([120.0; 4], 50ms)
  expect mixed.gestures().map(gesture => gesture.source) == [:wheel, :smooth, :wheel]
  expect mixed.causes() == [:pause, :new_device, :new_device]
  expect mixed.pages() == [4, 1, 4]
}

test "a wheel can be recognized in the middle of a fade" {
  steps = stream().swipe(10.0).vertical([120.0; 6], 50ms).steps(paging)
  expect steps.last_items(4) == [1; 4]
}

test "a nudge that divides the notch doesn't hide the wheel" {
  expect stream().vertical([4.0]).wait(2s).vertical([120.0; 5], 20ms).pages() == [0, 5]
}

test "a swipe whose first frames are merged into nearly three notches turns one page" {
  expect known_wheel(120.0).vertical([359.0]).vertical(fade(158.0)).pages() == [3, 1]
}

test "one wheel's notch isn't counted again in a finer wheel's notches" {
  expect known_wheel(120.0).vertical([120.0, 3.0, 3.0, 3.0, 3.0], 80ms).pages() == [3, 4]
}

test "a swipe that speeds up to exactly a known notch isn't the wheel" {
  expect known_wheel(120.0).vertical([20.0, 120.0, 120.0]).vertical(fade(120.0)).pages() == [3, 1]
}

test "a swipe that starts inside the dead zone isn't a wheel, any more than one outside it" {
  start = each(1.0, 2.0, 3.0)
  expect known_wheel(40.0).vertical([start, 40.0, 81.0, 118.0] + fade(110.0)).pages() == [3, 1]
  expect stream().vertical([start, 100.0, 100.0, 100.0] + fade(95.0)).pages() == [1]
}

test "a known wheel's notch is a step, though a finger has just trembled" {
  expect known_wheel(120.0).vertical([1.0]).vertical([120.0; 2], 45ms).pages() == [3, 2]
}

test "two nudges long ago don't make a wheel of a swipe that begins 3 6 12" {
  nudged = stream().vertical([3.0, 3.0], 5s).wait(1h)
  expect nudged.vertical([3.0, 6.0, 12.0, 24.0, 40.0] + fade(50.0)).pages() == [0, 0, 1]
}

test "a fast spin of a rounded notch loses no steps" {
  // The notch is 53.4 pixels, so 427 is eight of them.
  spin = stream().vertical([54.0, 53.0, 54.0, 53.0, 53.0, 54.0, 427.0, 53.0, 54.0], 80ms)
  expect spin.pages() == [16]
}

type NotchHundredths = Int where 3000 <= it <= 24000
type Hundredths = Int where 0 <= it <= 99
type GapMs = Int where 0 <= it <= 200

test "in a spin, rounded notches are a step each, merged by up to a quarter of the notch size" (
  notch: NotchHundredths,
  carried: Hundredths,
  gap: GapMs,
) {
  counts = [1; 8] + List.filled_by(notch / 400, n => n + 1) + [1, 1]
  amounts = whole_pixels(counts, notch, 100, carried)
  spin = stream().vertical(amounts[..8], 80ms).vertical(amounts[8..], gap * 1ms)
  expect spin.steps(each(Options {}, paging))[8..] == counts[8..]
}

test "a new wheel's notches of 53 pixels have to be 25 ms apart" {
  (gap, pages, notch): (Duration, Int, F64?) = each((25ms, 3, 53.0), (24ms, 1, none))
  turns = stream().vertical([53.0; 3], gap)
  expect turns.pages() == [pages] and turns.notch_size() == notch
}
