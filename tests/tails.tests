// Swipes without noise, whose tails fade so slowly that whole pixels repeat.

import ./streams { fade, flick, known_wheel, stream }

type Notch = Int where 3 <= it <= 240
type FrameMs = Int where 1 <= it <= 44

// How many thousandths of its speed the tail loses each frame.
type Loss = Int where 1 <= it <= 50

// A fade from this size passes through every notch.
const fastest = 250.0

test "a tail that repeats a known notch isn't the wheel" (notch: Notch, ms: FrameMs, loss: Loss) {
  swipe =
    known_wheel(F64(notch)).vertical([2.0] + flick + [260.0] + fade(fastest, loss: loss), ms * 1ms)
  expect swipe.pages() == [3, 1]
}

test "a tail that repeats one of the usual notches isn't the wheel" {
  notch = each(40.0, 53.0, 100.0, 120.0)
  expect known_wheel(notch).vertical(flick + fade(fastest, loss: 2), each(16ms, 33ms)).pages()
    == [3, 1]
}

test "a tail that comes near the notch just after a merged frame isn't the wheel" {
  merged = known_wheel(120.0).vertical(flick + [125.0, 125.0]).vertical([247.0], 33ms)
  expect merged.vertical([121.0, 121.0, 119.0, 119.0, 117.0]).pages() == [3, 1]
}

type Share = Int where 1 <= it <= 100

test "a swipe counts anywhere in a tail that has lost half its speed" (
  ms: FrameMs,
  loss: Loss,
  share: Share,
) {
  amounts = fade(fastest, loss: loss)
  halved = amounts.count(amount => amount > 125.0)

  // A fade isn't labeled until it has lasted a while, however steep it is.
  faded = max(halved, 80 / ms + 3)
  cut = amounts.first_items(faded + max(amounts.size - faded, 0) * share / 100)
  expect stream().vertical(flick + [260.0] + cut + flick, ms * 1ms).pages() == [1, 1]
}

test "a swipe that opens with two pairs of amounts isn't a wheel" {
  expect stream().vertical([100.0, 100.0, 99.0, 99.0, 98.0, 98.0, 97.0, 97.0]).pages() == [1]
}

test "a tail that was taken for a wheel isn't taken for another as it fades" {
  expect stream().vertical([10.0, 10.0, 10.0, 9.0, 9.0, 9.0, 8.0, 8.0, 8.0], 50ms).pages() == [3, 1]
}

type StartTenths = Int where 30 <= it <= 3000
type AnyFrameMs = Int where 1 <= it <= 100

test "a swipe that starts at speed turns one page, apart from an opening that a wheel would send" (
  start: StartTenths,
  ms: AnyFrameMs,
) {
  for loss in 1..=50 {
    amounts = fade(F64(start) / 10.0, loss: loss)

    // A wheel sends one amount three times, and strays from it by at most a pixel.
    notch = [amounts[0], amounts[0] - 1.0].first_where(size => amounts.count(y => y == size) >= 3)
    notches = if notch is some(size) { amounts.count(y => y >= size - 1.0) } else { 0 }
    pages = stream().vertical(amounts, ms * 1ms).pages().sum()
    expect pages <= notches + 1
    expect pages >= 1 or amounts.sum() < 40.0
  }
}
