// Simulated touchpads. The model moves fingers and momentum through time, and knows nothing of the
// package's thresholds.

import random
import wheelstream { Event, Hint }
import ./streams { Stream, known_wheel, stream }

fn between(edit rng: random.Rng, low: F64, high: F64) -> F64 { low + (high - low) * rng.float() }

fn pick(edit rng: random.Rng, choices: [F64]) -> F64 { choices[rng.below(choices.size)] }

// What a run's touchpad is drawn from. The defaults are the commonest hardware.
data Conditions {
  frame_rates: List<F64> = [60.0, 90.0, 120.0, 144.0],
  decay_ms: (F64, F64) = (150.0, 500.0),
  busy_shares: List<F64> = [0.0, 0.1, 0.4],
  // The share of their top speed that the fingers may already have when they're first reported.
  head_start: F64 = 0.0,
  unsteadiness: F64 = 0.25,
  // For how long after the fingers land the program misses no frame.
  prompt_ms: F64 = 0.0,
  notches: List<F64> = [4.000244, 100.0, 120.0],
  // The hints for the fingers' events and for the momentum's.
  hints: (Hint?, Hint?) = (none, none),
}

const usual = Conditions {}

// A browser that's saving power. It has already missed every other frame, so it misses few more.
const low_rate = Conditions { frame_rates: [30.0], busy_shares: [0.0, 0.1] }
const high_rate = Conditions { frame_rates: [240.0, 360.0] }
const long_fade = Conditions { decay_ms: (500.0, 2000.0) }

// Fingers that are already moving when they're first reported. Those at nearly full speed are
// steadier, since if they wander downward for as long as a fade takes, they send a fade's events.
const abrupt = Conditions { frame_rates: rates_to_240, head_start: 0.5, notches: [] }
const flying = Conditions { ..abrupt, head_start: 1.0, unsteadiness: 0.05 }
const rates_to_240: List<F64> = [60.0, 90.0, 120.0, 144.0, 240.0]

data Touchpad {
  rng: random.Rng,
  frame_ms: F64,
  is_whole_pixels: Bool,
  // How long momentum takes to lose 63% of its speed.
  decay_ms: F64,
  // How often the program misses a frame, which is then merged into the next.
  busy_share: F64,
  head_start: F64,
  unsteadiness: F64,
  prompt_ms: F64,
  hints: (Hint?, Hint?),
  is_coasting: Bool = false,
  now_ms: F64,
  unsent: (F64, F64) = (0.0, 0.0),
  sent: Stream,
}

fn Touchpad.new(seed: Int, conditions: Conditions, before: Stream) -> Touchpad {
  var rng = random.new(seed)
  frame_ms = 1000.0 / pick(edit rng, conditions.frame_rates)
  is_whole_pixels = rng.chance(0.5)
  decay_ms = between(edit rng, conditions.decay_ms.0, conditions.decay_ms.1)
  busy_share = pick(edit rng, conditions.busy_shares)
  Touchpad {
    rng,
    frame_ms,
    is_whole_pixels,
    decay_ms,
    busy_share,
    head_start: conditions.head_start,
    unsteadiness: conditions.unsteadiness,
    prompt_ms: conditions.prompt_ms,
    hints: conditions.hints,
    now_ms: F64(before.now.ms()),
    sent: before,
  }
}

// One frame at a speed in pixels each millisecond. The slope is the share that goes sideways.
fn Touchpad.frame(edit self, speed: F64, slope: F64, is_prompt: Bool = false) {
  @now_ms += @frame_ms
  @unsent = (@unsent.0 + speed * slope * @frame_ms, @unsent.1 + speed * @frame_ms)
  if is_prompt or not @rng.chance(@busy_share) { @send() }
}

fn Touchpad.send(edit self) {
  (x, y) = if @is_whole_pixels { (@unsent.0.trunc(), @unsent.1.trunc()) } else { @unsent }
  @unsent = (@unsent.0 - x, @unsent.1 - y)
  late_ms = between(edit @rng, 0.0, 0.3 * @frame_ms)
  @sent.now = max(@sent.now, ((@now_ms + late_ms).to_int() else panic("a time")) * 1ms)
  hint = if @is_coasting { @hints.1 } else { @hints.0 }
  @sent.events.push(Event { time: @sent.now, x, y, hint })
}

// Unsteady fingers speed up and lift. Momentum follows, until it dies or the time is up.
fn Touchpad.swipe(edit self, sign: F64, coast_ms: F64) {
  top_speed = sign * between(edit @rng, 1.0, 8.0)
  push_ms = between(edit @rng, 70.0, 200.0)
  slope = if @rng.chance(0.5) { 0.0 } else { between(edit @rng, -0.4, 0.4) }
  start = if @head_start > 0.0 { between(edit @rng, 0.0, @head_start) } else { 0.0 }
  landed = @now_ms
  @is_coasting = false
  while @now_ms - landed < push_ms {
    progress = min((@now_ms - landed + @frame_ms) / push_ms, 1.0)
    wobble = between(edit @rng, 1.0 - @unsteadiness, 1.0 + @unsteadiness)
    share = start + (1.0 - start) * progress * progress * (3.0 - 2.0 * progress)
    @frame(top_speed * share * wobble, slope, is_prompt: @now_ms - landed < @prompt_ms)
  }

  // They may drag for a frame or two as they lift.
  for _ in 0..@rng.below(3) {
    drag = between(edit @rng, 0.2, 0.9)
    @frame(top_speed * drag, slope)
  }

  lifted = @now_ms
  if @hints.0 != @hints.1 { @send() }  // Frames with different hints can't be merged.
  @is_coasting = true
  var speed = top_speed * between(edit @rng, 0.8, 1.4)
  while speed.abs() > 0.02 and @now_ms - lifted < coast_ms {
    @frame(speed, slope)
    speed *= (-@frame_ms / @decay_ms).exp()
  }

  @send()
}

const runs = 2000

// Half of the users have a wheel as well, and have just used it.
fn history(conditions: Conditions, seed: Int) -> Stream {
  if seed % 2 == 0 or conditions.notches.is_empty() { return stream() }
  notch = conditions.notches[seed % conditions.notches.size]
  known_wheel(notch)
}

// The seeds of the runs in which the touchpad didn't turn exactly these pages.
fn misread(conditions: Conditions, pages: [Int], use: fn(edit Touchpad)) -> List<Int> {
  var seeds = List<Int>()
  for seed in 0..runs {
    before = history(conditions, seed)
    var touchpad = Touchpad.new(seed, conditions, before)
    use(edit touchpad)
    if touchpad.sent.pages().filter(turned => turned != 0) != before.pages() + pages {
      seeds.push(seed)
    }
  }

  seeds
}

test "one swipe turns one page" {
  conditions = each(usual, low_rate, high_rate, long_fade, abrupt, flying)
  expect misread(conditions, [1], (edit touchpad) => touchpad.swipe(1.0, F64.infinity())) == []
}

fn Touchpad.swipe_twice(edit self, second_sign: F64) {
  coast_ms = between(edit @rng, 200.0, 1500.0)
  @swipe(1.0, coast_ms)
  @now_ms += between(edit @rng, 30.0, 150.0)
  @swipe(second_sign, F64.infinity())
}

test "a second swipe during the fade turns a second page, if its start is delivered" {
  conditions = Conditions { ..each(usual, high_rate, long_fade), prompt_ms: 20.0 }
  expect misread(conditions, [1, 1], (edit touchpad) => touchpad.swipe_twice(1.0)) == []
}

test "a second swipe nearly always turns a second page, even if its start is merged away" {
  // In these two, a busy program merged the second swipe's slow start into one event, and the rest
  // is hardly faster than the tail was. A tail that loses frames in a stall looks the same, and
  // every threshold that caught these turned more extra pages there than it saved here.
  hidden = [131, 1161]
  expect misread(usual, [1, 1], (edit touchpad) => touchpad.swipe_twice(1.0)) == hidden
}

test "a swipe back during the fade turns the page back" {
  conditions = each(usual, low_rate, high_rate, long_fade, abrupt, flying)
  expect misread(conditions, [1, -1], (edit touchpad) => touchpad.swipe_twice(-1.0)) == []
}

// Whether a swipe's first event is one that this wheel could have sent. The wheel's rule then wins.
fn opens_like_wheel(swipe: [Event], notch: F64) -> Bool {
  first = swipe.first_where(event => event.x != 0.0 or event.y != 0.0) else return false
  count = (first.y / notch).round()
  rounding = if notch >= 30.0 { min(count, 4.0) } else { 0.0 }
  first.x == 0.0 and count >= 1.0 and (first.y - count * notch).abs() <= rounding + 0.001
}

test "a swipe turns one page after a wheel of any notch from 10 to 99 pixels" {
  conditions = each(usual, low_rate, high_rate, long_fade, abrupt, flying)
  var tried = 0
  for seed in 0..runs {
    notch = F64(10 + seed % 90)
    var touchpad = Touchpad.new(seed, conditions, known_wheel(notch))
    touchpad.swipe(1.0, F64.infinity())
    if opens_like_wheel(touchpad.sent.events[3..], notch) { continue }
    expect (seed, touchpad.sent.pages().filter(turned => turned != 0)) == (seed, [3, 1])
    tried += 1
  }

  expect tried > runs * 9 / 10
}

test "with hinted momentum, a second swipe turns its page even if its start is merged away" {
  hints: (Hint?, Hint?) = (:touchpad, :momentum)
  conditions = Conditions { ..each(usual, low_rate, long_fade, abrupt, flying), hints }
  expect misread(conditions, [1, 1], (edit touchpad) => touchpad.swipe_twice(1.0)) == []
}

// Loses a run of the momentum's events, from the first or from a later one.
fn Touchpad.lose_momentum(edit self) {
  lifted = @sent.events.first_where(event => event.hint == :momentum)?.time else panic("momentum")
  from = lifted + if @rng.chance(0.5) { 0s } else { @rng.below(500) * 1ms }
  until = from + @rng.below(1500) * 1ms
  @sent.events.retain(event => event.hint != :momentum or not (from <= event.time < until))
}

test "a swipe turns no second page, whichever run of its hinted momentum is lost" {
  hints: (Hint?, Hint?) = (each(none, Hint.touchpad), :momentum)
  conditions = Conditions { ..each(usual, low_rate, long_fade), hints }
  for seed in 0..runs {
    var touchpad = Touchpad.new(seed, conditions, stream())
    touchpad.swipe(1.0, F64.infinity())
    touchpad.lose_momentum()
    expect (seed, touchpad.sent.pages().sum(pages => pages.abs()) <= 1) == (seed, true)
  }
}
