// The running account of one gesture: how far it has gone, and how many steps that has earned.

import ./motion { Direction, Length, Motion, to_pixels }

pub type Mode = scrolling | paging

pub type StepSize = Length where it > 0

// Why a gesture began. The first gesture of a stream counts as following a pause.
pub type Cause = pause

// A gesture so far. Its distance and steps are negative if it goes up or left.
pub data Gesture {
  direction: Direction,
  cause: Cause,
  start: Duration,
  end: Duration,  // The time of its latest event.
  distance: F64,
  steps: Int,
}

// Unlike a Gesture's, these numbers are exact, and are measured in the gesture's own direction.
pub type Track {
  pub readonly direction: Direction,
  pub readonly cause: Cause,
  start: Duration,
  end: Duration,
  pub readonly distance: Length = 0,
  pub readonly steps: Length = 0,
  // How far the fingers have slipped back from the furthest point that they reached.
  pub readonly behind: Length = 0,
}

pub fn Track.new(direction: Direction, cause: Cause, time: Duration) -> Track {
  Track { direction, cause, start: time, end: time }
}

// A gesture never moves backward. A slip has to be made up before it moves on, so that trembling
// fingers don't creep.
pub fn Track.advance(edit self, motion: Motion) {
  ahead = motion.along(@direction) - @behind
  @end = motion.time
  @distance += max(ahead, 0)
  @behind = max(-ahead, 0)
}

pub fn Track.count_distance(edit self, mode: Mode, step_size: StepSize) {
  earned = @distance / step_size
  @steps = match mode {
    :scrolling => earned
    :paging => min(earned, 1)
  }
}

pub fn Track.gesture(self) -> Gesture {
  Gesture {
    direction: @direction,
    cause: @cause,
    start: @start,
    end: @end,
    distance: to_pixels(@direction.sign * @distance),
    steps: @direction.sign * @steps,
  }
}
