// Raw scroll events, and the exact form in which the rest of the package reads them.

// Lengths are whole millionths of a pixel, so that fractions of a step add up without drift.
pub const pixel = 1_000_000

// Lengths are returned as floats, which can't count much further than this in millionths.
pub const max_length = 9_000_000_000 * pixel

pub type Length = Int where 0 <= it <= max_length
pub type Offset = Int where -max_length <= it <= max_length

pub table Unit | in_pixels: F64 {
  pixels       | 1.0
  lines        | 40.0
}

// A hinted wheel counts how far it has turned in these parts of a notch.
pub const notch_parts = 120
pub const most_notches = 1000
pub type WheelCount = Int where 0 <= it <= most_notches * notch_parts

// What the system says sent an event. A wheel's has a count, in 120ths of a notch.
pub type Hint = wheel(Int) | touchpad | momentum
pub type HintKind = wheel | touchpad | momentum

// The time is when the event happened, from any fixed origin. Right and down are positive.
pub data Event {
  time: Duration,
  x: F64 = 0.0,
  y: F64 = 0.0,
  unit: Unit = :pixels,
  hint: Hint? = none,
}

pub type BadEvent = not_finite | too_far | out_of_order | bad_count

pub BadEvent is Shown {
  fn text(self) -> Text {
    match self {
      :not_finite => "a scroll amount isn't a finite number"
      :too_far => "a gesture can't be longer than 9 billion pixels"
      :out_of_order => "a scroll event is older than the one before it"
      :bad_count => "a wheel's count has to be from 0 to 120,000"
    }
  }
}

pub type Axis = horizontal | vertical

pub table Direction | axis: Axis  | sign: Int {
  up                | :vertical   | -1
  down              | :vertical   | 1
  left              | :horizontal | -1
  right             | :horizontal | 1
}

pub fn Direction.opposes(self, other: Direction) -> Bool { @axis == other.axis and self != other }

// An event whose amounts and count have been checked.
pub data Motion {
  time: Duration,
  x: Offset,
  y: Offset,
  hint: HintKind? = none,
  count: WheelCount = 0,
}

pub fn Motion.from_event(event: Event) -> Motion fails BadEvent {
  Motion {
    time: event.time,
    x: read_amount(event.x, event.unit),
    y: read_amount(event.y, event.unit),
    hint: event.hint?.kind(),
    count: if event.hint is some(:wheel(count)) {
      WheelCount.of(count) else fail :bad_count
    } else {
      0
    },
  }
}

fn Hint.kind(self) -> HintKind {
  match self {
    :wheel(_) => :wheel
    :touchpad => :touchpad
    :momentum => :momentum
  }
}

fn read_amount(amount: F64, unit: Unit) -> Offset fails BadEvent {
  claim if -1e6 <= amount <= 1e6 { succeeds and result.abs() <= 200_000_000 * pixel }

  if not amount.is_finite() { fail :not_finite }
  from_pixels(amount * unit.in_pixels) else fail :too_far
}

pub fn from_pixels(pixels: F64) -> Offset? {
  claim if -1e8 <= pixels <= 1e8 {
    result is some(offset) and offset.abs() <= 200_000_000 * pixel
  }

  Offset.of(try (pixels * F64(pixel)).round().to_int())
}

pub fn to_pixels(offset: Int) -> F64 { F64(offset) / F64(pixel) }

// The way that it mostly goes. A tie is vertical, as most scrolling is.
pub fn Motion.direction(self) -> Direction {
  if @x.abs() > @y.abs() {
    if @x < 0 { :left } else { :right }
  } else {
    if @y < 0 { :up } else { :down }
  }
}

// How far it goes in its own direction.
pub fn Motion.size(self) -> Length { max(@x.abs(), @y.abs()) }

// How far it goes in the given direction, which is negative if it goes against it.
pub fn Motion.along(self, direction: Direction) -> Offset {
  match direction {
    :up => -@y
    :down => @y
    :left => -@x
    :right => @x
  }
}

// Its amount on the other axis.
pub fn Motion.beside(self, axis: Axis) -> Offset {
  if axis == :vertical { @x } else { @y }
}

// The two as one motion, with the later one's time and hint.
pub fn Motion.followed_by(self, next: Motion) -> Motion {
  require @size() + next.size() <= max_length

  Motion { ..next, x: @x + next.x, y: @y + next.y }
}

// The same motion, but going further in its own direction.
pub fn Motion.longer_by(self, extra: Length) -> Motion {
  require @size() + extra <= max_length

  match @direction() {
    :up => Motion { ..self, y: @y - extra }
    :down => Motion { ..self, y: @y + extra }
    :left => Motion { ..self, x: @x - extra }
    :right => Motion { ..self, x: @x + extra }
  }
}

// Whether it goes more than twice as far across this axis as along it. A diagonal doesn't.
pub fn Motion.is_across(self, axis: Axis) -> Bool {
  match axis {
    :horizontal => @y.abs() > 2 * @x.abs()
    :vertical => @x.abs() > 2 * @y.abs()
  }
}

// Whether it goes any of the other's way, at less than a right angle to it.
pub fn Motion.goes_with(self, other: Motion) -> Bool { @dot(other) > 0 }

// Whether it goes at most twice as far across the other's way as along it, which is 63 degrees.
pub fn Motion.keeps_near(self, other: Motion) -> Bool { @cross(other).abs() <= 2 * @dot(other) }

// How far it goes along the other's way, and how far across it, each times the other's length.
fn Motion.dot(self, other: Motion) -> i128 { i128(@x) * i128(other.x) + i128(@y) * i128(other.y) }
fn Motion.cross(self, other: Motion) -> i128 { i128(@x) * i128(other.y) - i128(@y) * i128(other.x) }

// Whether it keeps exactly to one axis.
pub fn Motion.is_straight(self) -> Bool { @x == 0 or @y == 0 }
