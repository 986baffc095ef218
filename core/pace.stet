// Follows how fast a gesture is going, to tell the fingers' own movement from fading momentum,
// and to spot a new push.
//
// Single events can't be trusted. A busy program gets several frames merged into one event, which
// is larger but no faster, or a burst of late ones, which are faster but no larger. So a change of
// pace only counts if it shows in both size and speed, for two events in a row.
//
// Whether a long silence was a stall is decided in stall.stet, from the pace before it.

import ./level { Level, higher, lower, rounding_noise }
import ./motion { Axis, Length, Motion, pixel }

// Fingers slow down for a few frames as they lift. A fade has to outlast that.
const shortest_fade = 60ms
const fewest_falls = 4

// Momentum keeps falling, so a pace that holds for this long is the fingers'. The exception is a
// tail's last pixel or two, where rounding to whole pixels hides the fall.
const longest_plateau = 300ms

// Fingers take at least this long to land and start moving again.
const shortest_landing = 30ms

// The first event has no gap before it, and is taken to cover one frame.
const frame = 16ms

// A stretch of events in which the pace hasn't clearly risen.
type Descent {
  peak: Level,
  floor: Level,
  // How often the floor has dropped while it was well below the peak, up to the most that matters.
  falls: Falls = 0,
  first_fall: Duration,
  last_fall: Duration,
}

type Falls = Int where 0 <= it <= fewest_falls

fn Descent.new(level: Level, time: Duration) -> Descent {
  Descent { peak: level, floor: level, first_fall: time, last_fall: time }
}

fn Descent.extend(edit self, level: Level, time: Duration) {
  floor = lower(@floor, level)
  if floor != @floor and @peak.reaches(110, floor) {
    if @falls == 0 { @first_fall = time }
    @last_fall = time
    @falls = min(@falls + 1, fewest_falls)
  }

  @floor = floor
}

// A gentle tail, such as 3 3 2 2 1 1, has too few sizes to fall often, so staying at half of
// the peak counts too. Merged frames hide a slow tail's falls, so a few count if they're far apart.
fn Descent.is_fade(self, now: Duration) -> Bool {
  span = @last_fall - @first_fall
  is_steady = @falls == fewest_falls and span >= shortest_fade
  is_deep = @falls > 0 and @peak.reaches(200, @floor) and now - @last_fall >= shortest_fade
  is_long = @falls > 1 and @peak.reaches(125, @floor) and span >= shortest_fade * 2
  is_steady or is_deep or is_long
}

pub type Pace {
  pub readonly last: Level,
  // The shortest gap so far, which is about one of the device's frames. Until there is one, any gap
  // may be a frame.
  shortest_gap: Duration = 1h,
  descent: Descent,
  // The axis that the momentum goes along, while there is any.
  pub readonly fade: Axis? = none,
  // The slowest pace since the gesture faded or the fingers lifted. Until then, speeding up is part
  // of the same swipe.
  trough: Level? = none,
  // How long there has been a trough.
  pub readonly coasted: Duration = 0s,
}

pub fn Pace.new(first: Motion, gap: Duration?) -> Pace {
  level = Level.new(first.size(), gap else frame)

  // The first event may be many frames merged, so it can't be the peak by itself.
  Pace {
    last: level,
    descent: Descent.new(Level { size: 0, speed: 0 }, first.time),
    fade: if first.hint == :momentum { first.direction().axis } else { none },
  }
}

// Whether the latest event may be the first of a new push. The next one will tell.
pub fn Pace.is_surging(self) -> Bool { @trough is some(trough) and @last.surges_over(trough) }

pub fn Pace.is_pushed_by(self, next: Motion, gap: Duration) -> Bool {
  @trough is some(trough) and lower(@last, Level.new(next.size(), gap)).surges_over(trough)
}

// Whether one event of this size leaps out of the momentum, as a wheel's would.
pub fn Pace.is_interrupted_by(self, size: Length, gap: Duration) -> Bool {
  @fade is not none and size >= 3 * @last.size and Level.new(size, gap).surges_over(@last)
}

// Whether this gap is too short for a frame to have been missed, as far as is known.
fn Pace.is_one_frame(self, gap: Duration) -> Bool { gap < @shortest_gap * 2 }

// Whether the fingers have landed again, which stops the movement for a moment.
pub fn Pace.has_landed_by(self, next: Motion, gap: Duration) -> Bool {
  gap >= shortest_landing
    and not @is_one_frame(gap)
    and next.size() < @last.size
    and Level.new(next.size(), gap).speed * 4 <= @last.speed
}

// The heading is the axis that the movement is now along.
pub fn Pace.observe(edit self, next: Motion, gap: Duration, heading: Axis) {
  claim if (old self).has_never_slowed() and next.size() >= old @last.size {
    @has_never_slowed() or next.hint == :momentum
  }

  level = Level.new(next.size(), gap)
  at_least = lower(@last, level)
  at_most = higher(@last, level)

  // If the movement starts small after a landing, that one event needs no second one to back it up.
  has_landed = @has_landed_by(next, gap)
  slowest = if has_landed and @last.reaches(300, level) { level } else { at_most }

  // Momentum never rises. If a single frame does, then the falls before it were unsteady fingers'.
  is_wobble = @is_one_frame(gap)
    and level.reaches(115, @descent.floor)
    and level.size > @descent.floor.size + pixel

  @last = level
  @shortest_gap = min(gap, @shortest_gap)
  @descent.extend(at_most, next.time)

  if next.hint == :momentum {
    @fade = @fade else heading
  } else if @fade is not none {
    // A stall isn't a plateau.
    if gap > longest_plateau / 3 { @descent.last_fall = next.time }
    if at_least.size > rounding_noise and next.time - @descent.last_fall > longest_plateau {
      @fade = none
      @descent = Descent.new(at_least, next.time)
    }
  } else if at_least.reaches(115, @descent.floor) {
    @descent = Descent.new(at_least, next.time)
  } else if is_wobble {
    @descent.falls = 0
  } else if @descent.is_fade(next.time) and not level.reaches(115, @descent.floor) {
    @fade = heading
  }

  if @trough is some(trough) {
    @trough = lower(trough, slowest)
    @coasted += gap
  } else if has_landed or @fade is not none {
    @trough = slowest
  }
}

// The rest is for the laws in laws/.

// This was the latest motion, and it's no larger than the trough, so no push is under way.
pub spec fn Pace.is_settled_at(self, last: Motion) -> Bool {
  @last.size == last.size() and (@trough?.size else @last.size) >= @last.size
}

pub spec fn Pace.has_never_slowed(self) -> Bool {
  @trough is none
    and @fade is none
    and @last.size > 0
    and @descent.falls == 0
    and @descent.peak.size == @descent.floor.size
    and @descent.floor.size <= @last.size
    and (@descent.floor.size > 0 or @descent.floor.speed == 0)
}

// The latest motion was this large and fast, and came after this gap.
pub spec fn Pace.is_at(self, size: Length, speed: Length, gap: Duration) -> Bool {
  @last.size == size and @last.speed == speed and @shortest_gap <= gap
}

pub spec fn Pace.has_slowed_to(self, size: Length, speed: Length) -> Bool {
  @trough is some(trough) and trough.size <= size and trough.speed <= speed
}

pub spec fn Pace.is_at_least(self, size: Length) -> Bool { @last.size >= size }
