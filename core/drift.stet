// Movement that's still too small to be a gesture.

import ./motion { Direction, Length, Motion, pixel }

// Less than this is a resting finger's tremor, and says too little about the axis.
const dead_zone = 3 * pixel

pub type Tremor = Motion where it.size() < dead_zone

// The sum of the movement since a pause, and the least and the most that it has been on each axis.
pub type Drift { pub readonly net: Tremor, low: Tremor, high: Tremor }

pub fn Drift.new(time: Duration) -> Drift {
  still: Tremor = Motion { time, x: 0, y: 0 }
  Drift { net: still, low: still, high: still }
}

pub fn Drift.moved_to(self, net: Tremor) -> Drift {
  Drift {
    net,
    low: Motion { ..net, x: min(@low.x, net.x), y: min(@low.y, net.y) },
    high: Motion { ..net, x: max(@high.x, net.x), y: max(@high.y, net.y) },
  }
}

// The furthest that it has been from its start, against this direction.
pub fn Drift.against(self, direction: Direction) -> Length {
  max(-min(@low.along(direction), @high.along(direction)), 0)
}
