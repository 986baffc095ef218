// A law is true of anything that it leaves out, so these show what it doesn't leave out.

import ./tests/streams { Stream, flick, known_wheel, paging, stream }

// Whether the swipe law promises one page for these sizes, straight after those events.
fn is_covered(before: Stream, sizes: [F64], gap: Duration = 16ms) -> Bool {
  earlier = before.play(paging).interpreter
  var interpreter = copy earlier
  events = before.vertical(sizes, gap).events[before.events.size..]
  var swipe = begin_swipe(edit interpreter, events[0]) else return false
  if interpreter.gesture()?.source == :wheel { return false }
  var likeness = Likeness.new(earlier, swipe.last, interpreter.device)
  for event in events[1..] {
    next = Motion.from_event(event)
    if not swipe.fits(next, interpreter.pause) { return false }
    device = interpreter.device
    _ = interpreter.push(event)
    likeness = likeness.after(swipe.last, next, device, interpreter.device)
    swipe = swipe.after(next)
  }

  not likeness.has_imitated_wheel
}

test "the swipe law covers tails that repeat a notch, and swipes that start at speed" {
  before = each(stream(), known_wheel(each(40.0, 120.0)))
  slow_tail = List.filled_by(600, n => (130.0 * F64.powi(0.997, n)).round())
  start = each(flick[..], [65.0, 100.0][..], [137.0][..])
  expect is_covered(before, start + slow_tail, each(4ms, 33ms))
}

test "the swipe law leaves out what a wheel would send" {
  expect not is_covered(stream(), [100.0; 3])
  expect not is_covered(stream(), [15.0; 3], 80ms)
  expect not is_covered(known_wheel(120.0), flick + [120.0; 3])
}

test "after a tiny wheel, the swipe law covers slow whole notches until the third single one" {
  known = known_wheel(4.0)
  expect is_covered(known, [8.0, 20.0, 20.0, 20.0, 12.0, 4.0, 4.0, 2.0], 50ms)
  expect is_covered(known, [8.0, 20.0, 4.0, 4.0, 4.0], 44ms)
  expect not is_covered(known, [8.0, 20.0, 4.0, 4.0, 4.0], 45ms)
}

// A known wheel, and a drag whose fingers have landed again, so that a push may follow.
fn dragged(notch: F64) -> Stream { known_wheel(notch).vertical(flick).vertical([4.0], 60ms) }

test "the swipe law leaves out a returning wheel, whose notches rise and fall with no repeat" {
  // The first wheel's pages make up for its earlier notch. The second's were lost as it reversed.
  (earlier, sizes, pages) = each(
    ([120.0][..], [120.0, 240.0, 120.0][..], 5),
    ([120.0, 120.0][..], [-240.0, -120.0][..], -3),
  )

  before = dragged(120.0).vertical(earlier, 80ms)
  expect not is_covered(before, sizes, 80ms)

  // The first event begins a smooth gesture, as a swipe's would, and yet each notch needs its page.
  updates = before.vertical(sizes, 80ms).updates(paging)[before.events.size..]
  expect updates[0].ended is not none and updates[0].gesture?.source == :smooth
  expect updates.sum(update => update.steps) == pages
}

test "after a suspected wheel, the swipe law covers whole notches unless they bring it back" {
  notch = each(40.0, 120.0)
  var covered = 0, returns = 0
  for earlier in [[1.0][..], [1.0, 1.0][..], [1.0, 2.0][..]] {
    before = dragged(notch).vertical(earlier.map(count => count * notch), 80ms)

    // Each bit puts one of the multiples in the rise, or in the fall.
    for bits in 0..256 {
      rise = [1, 2, 3, 4].filter(count => (bits >> (count - 1)) % 2 == 1)
      fall = [4, 3, 2, 1].filter(
        count => (bits >> (count + 3)) % 2 == 1 and count < (rise.last() else 0)
      )
      for gap in [16ms, 30ms, 44ms, 45ms] {
        for sign in [1.0, -1.0] {
          sizes = (rise + fall).map(count => sign * F64(count) * notch) + [sign * 7.0]
          updates = before.vertical(sizes, gap).updates(paging)[before.events.size..]
          if updates[0].ended is none or updates[0].gesture?.source != :smooth { continue }
          is_back = updates.any(update => update.gesture?.source == :wheel)
          expect (sizes, gap, is_covered(before, sizes, gap)) == (sizes, gap, not is_back)
          if is_back { returns += 1 } else { covered += 1 }
        }
      }
    }
  }

  expect returns > 0 and covered > returns
}

test "the push law covers a fading tail and a landing, but not fingers that are speeding up" {
  (events, is_covered) = each(
    (stream().swipe(30.0).events, true),
    (stream().vertical(flick).vertical([4.0], 60ms).events, true),
    (stream().vertical(flick).events, false),
  )

  var interpreter = Stream { events: events[..events.size - 2] }.play(paging).interpreter
  first = next_stride(edit interpreter, events[events.size - 2]) else panic("one gesture")
  expect (slowed_stride(edit interpreter, first, events[events.size - 1]) is not none) == is_covered
}
