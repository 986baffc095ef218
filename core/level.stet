// How large and how fast one event is.

import ./motion { Length, pixel }

// Rounding to whole pixels can account for this much of a size, or of a change in it.
pub const rounding_noise = 2 * pixel

// The speed is in millionths of a pixel each millisecond.
pub data Level { size: Length, speed: Length }

pub fn Level.new(size: Length, gap: Duration) -> Level {
  // Many clocks only count milliseconds, and give two events the same time.
  Level { size, speed: size * 1000 / max(gap, 1ms).micros() }
}

pub fn higher(a: Level, b: Level) -> Level {
  Level { size: max(a.size, b.size), speed: max(a.speed, b.speed) }
}

pub fn lower(a: Level, b: Level) -> Level {
  Level { size: min(a.size, b.size), speed: min(a.speed, b.speed) }
}

// Whether both its size and its speed are at least this percentage of the other's.
pub fn Level.reaches(self, percent: Percent, other: Level) -> Bool {
  @size * 100 >= other.size * percent and @speed * 100 >= other.speed * percent
}

// Whether it's further above the other than noise or rounding would explain. Rounding to whole
// pixels can double the speed of a small event.
pub fn Level.surges_over(self, other: Level) -> Bool {
  percent = if @size < 8 * pixel { 250 } else { 150 }
  @reaches(percent, other) and @size >= other.size + rounding_noise
}

type Percent = Int where 0 <= it <= 1000
