// A notch size that would explain the latest events, and how often they have repeated it.

import ./motion { Length }
import ./notch { Notch, is_about_one_notch, is_whole_notches, scale_of }

// The first event and two repeats of it.
pub const repeats_to_recognize = 2
type Repeats = Int where 0 <= it <= repeats_to_recognize

pub data Guess { notch: Notch, last_size: Length, repeats: Repeats = 0 }

pub fn Guess.starting_at(size: Length) -> Guess? {
  Guess { notch: try Notch.of(size), last_size: size }
}

// The guess after one more event, or none if no wheel would have sent that.
pub fn Guess.extended(self, size: Length, gap: Duration) -> Guess? {
  next = if not is_whole_notches(size, @notch) {
    try @refined(size)
  } else if @repeats > 0 and @is_rounded_pair(size) {
    self  // A rounded notch only doubles one of its two sizes, so 100 100 99 99 is a fade.
  } else {
    @counting(size)
  }

  if gap >= scale_of(next.notch).shortest_gap { next } else { none }
}

// Whether this size repeats the one before, and is a pixel or less away from the notch.
fn Guess.is_rounded_pair(self, size: Length) -> Bool {
  size == @last_size and size != @notch and is_about_one_notch(size, @notch)
}

// Only exact repeats are evidence, since a slow fade is a run of near ones.
pub fn Guess.counting(self, size: Length) -> Guess {
  // Of a rounded notch's two sizes, the one that comes in pairs is the nearer.
  if @is_rounded_pair(size) and Notch.of(size) is some(notch) {
    return Guess { notch, last_size: size, repeats: 1 }
  }

  is_repeat = size == @notch or (size == @last_size and scale_of(@notch).is_distinct)
  repeats = if is_repeat { min(@repeats + 1, repeats_to_recognize) } else { @repeats }
  Guess { notch: @notch, last_size: size, repeats }
}

// The first event may have been several notches, as in 240 120 or 240 360.
fn Guess.refined(self, size: Length) -> Guess? {
  notch = try Notch.of(min(size, (size - @notch).abs()))
  explains_both = is_whole_notches(size, notch) and is_whole_notches(@notch, notch)
  if explains_both and scale_of(notch).is_distinct {
    Guess { notch, last_size: size }
  } else {
    none
  }
}
