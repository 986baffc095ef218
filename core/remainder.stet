// The part of a notch that a hinted wheel has turned, and that hasn't yet made a step.

import ./motion { WheelCount, Direction, most_notches, notch_parts }

type Parts = Int where 0 <= it < notch_parts
pub type Notches = Int where 0 <= it <= most_notches

pub type Remainder { direction: Direction = :down, parts: Parts = 0 }

pub fn Remainder.new() -> Remainder { Remainder {} }

// A gesture is going this way. What's left from any other way is dropped.
pub fn Remainder.face(edit self, direction: Direction) {
  if direction != @direction { self = Remainder { direction } }
}

// Returns how many notches this count completes.
pub fn Remainder.add(edit self, count: WheelCount) -> Notches {
  total = @parts + count
  @parts = total % notch_parts
  total / notch_parts
}

// For the laws in laws/: how much is left that would count in this direction.
pub fn Remainder.toward(self, direction: Direction) -> Parts {
  if direction == @direction { @parts } else { 0 }
}
