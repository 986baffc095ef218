// A wheel's notch, and which sizes pass for notches of it.
//
// Many systems round a notch to whole pixels, so one of 53⅓ comes as 53 54 53. The more rounding
// that's forgiven, the more of a swipe's sizes pass too. So there are three tests, strictest first:
//
// - `is_same_notch` is for one notch, and forgives a pixel.
// - `is_whole_notches` is for any number, and forgives a pixel each, up to four, and float error.
// - `is_spun_notches` forgives a pixel each with no limit. Nearly any large size passes it, so it's
//   only for a wheel that's already spinning.
//
// None of them forgives a pixel in a notch under 30 pixels.

import ./motion { Length, max_length, pixel }

// A finger that creeps sends the same one or two pixels again and again, at any rhythm.
const smallest_notch = 3 * pixel

pub type Notch = Length where it >= smallest_notch

// shortest_gap: events that are closer than this are a touchpad's, unless the wheel is known.
// is_distinct: a touchpad seldom starts this large, so the notch may be rounded to whole pixels,
// and is remembered while the touchpad is in use.
pub table Scale | shortest_gap: Duration | is_distinct: Bool {
  tiny          | 45ms                   | false
  small         | 45ms                   | false
  medium        | 25ms                   | true
  large         | 0ms                    | true
}

pub fn scale_of(size: Length) -> Scale {
  if size < 10 * pixel { return :tiny }
  if size < 30 * pixel { return :small }
  if size < 90 * pixel { :medium } else { :large }
}

pub fn nearest_notches(size: Length, notch: Notch) -> Length {
  claim if size % notch == 0 { result == size / notch and result * notch == size }
  claim if size == notch { result == 1 }

  (size + notch / 2) / notch
}

// How far rounding to whole pixels can take this many notches from their exact size.
fn rounding(count: Int, notch: Notch) -> Int {
  proved require 0 <= count <= max_length / pixel

  if scale_of(notch).is_distinct { count * pixel } else { 0 }
}

pub fn is_same_notch(size: Length, notch: Notch) -> Bool {
  (size - notch).abs() <= rounding(1, notch)
}

pub fn is_whole_notches(size: Length, notch: Notch) -> Bool {
  count = nearest_notches(size, notch)

  // Amounts have often been through a 32-bit float.
  float_error = count + size / 1_000_000
  count > 0 and (size - count * notch).abs() <= float_error + rounding(min(count, 4), notch)
}

pub fn is_spun_notches(size: Length, notch: Notch) -> Bool {
  count = nearest_notches(size, notch)
  count > 0 and (size - count * notch).abs() <= rounding(count, notch)
}

// Whether it's whole notches, and just one of them.
pub fn is_about_one_notch(size: Length, notch: Notch) -> Bool {
  nearest_notches(size, notch) == 1 and is_whole_notches(size, notch)
}
