// Movement that's still too small to be a gesture.

import ./motion { Direction, Length, Motion, Offset, pixel }

// Less than this is a resting finger's tremor, and says too little about the axis.
const dead_zone = 3 * pixel

pub type Tremor = Motion where it.size() < dead_zone

// The least and the most that the movement's sum has been on each axis.
type Span { low: Tremor, high: Tremor }

fn Span.at(net: Tremor) -> Span { Span { low: net, high: net } }

fn Span.including(self, net: Tremor) -> Span {
  Span {
    low: Motion { ..net, x: min(@low.x, net.x), y: min(@low.y, net.y) },
    high: Motion { ..net, x: max(@high.x, net.x), y: max(@high.y, net.y) },
  }
}

// Where it begins, going in this direction.
fn Span.start(self, direction: Direction) -> Offset {
  min(@low.along(direction), @high.along(direction))
}

spec fn Span.has(self, x: Int, y: Int) -> Bool { @low.x <= x <= @high.x and @low.y <= y <= @high.y }

// The sum of the movement since a pause, and its span since then and since any change of settings.
pub type Drift { pub readonly net: Tremor, whole: Span, fresh: Span }
  claim @whole.has(0, 0) and @fresh.has(@net.x, @net.y)

pub fn Drift.new(time: Duration) -> Drift {
  still: Tremor = Motion { time, x: 0, y: 0 }
  Drift { net: still, whole: Span.at(still), fresh: Span.at(still) }
}

pub fn Drift.moved_to(self, net: Tremor) -> Drift {
  Drift { net, whole: @whole.including(net), fresh: @fresh.including(net) }
}

// The settings are changing, so the movement so far earns no smooth steps.
pub fn Drift.count_afresh(edit self) { @fresh = Span.at(@net) }

// The furthest that it has been from its start, against this direction.
pub fn Drift.against(self, direction: Direction) -> Length { max(-@whole.start(direction), 0) }

// How far it had come from there before a change of settings, and hasn't gone back over since.
pub fn Drift.stale(self, direction: Direction) -> Length {
  max(@against(direction) + @fresh.start(direction), 0)
}

// The rest is for the laws in laws/.

pub fn Drift.is_stale(self) -> Bool { @fresh != @whole }

// The furthest that it has come in any direction since a change of settings.
pub spec fn Drift.unspent(self) -> Int {
  vertical = max(@net.y - @fresh.low.y, @fresh.high.y - @net.y)
  horizontal = max(@net.x - @fresh.low.x, @fresh.high.x - @net.x)
  max(vertical, horizontal)
}
