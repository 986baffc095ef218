// The running account of one gesture: how far it has gone, and how many steps that has earned.

import ./device { Source }
import ./motion { Axis, Direction, Length, Motion, max_length, most_notches, pixel, to_pixels }
import ./notch { Notch, nearest_notches }
import ./remainder { Notches }

// Going back this far, or off to one side, is deliberate. Less is a slip.
pub const clear_change = 8 * pixel

// A gesture that has gone less far than this may have taken its axis from a wobble.
const lock_distance = 16 * pixel

// How far the fingers have gone back, and how far sideways, up to the most that matters.
type Slip = Int where 0 <= it <= clear_change
type Aside = Int where 0 <= it <= clear_change

type Lean = Int where -lock_distance <= it <= lock_distance
type Veer = Int where 0 <= it <= lock_distance

// Notches that took no step, since they might have been the touchpad's. The limit only keeps the
// count in range.
pub const most_missed = 1000
pub type Missed = Int where 0 <= it <= most_missed

// A hinted wheel's smallest amount can have the largest count.
type Steps = Int where 0 <= it <= max_length * most_notches

pub type Mode = scrolling | paging

pub type StepSize = Length where it > 0

// Why a gesture began. The first gesture of a stream counts as following a pause.
pub type Cause = pause | reversal | turn | push | new_device

// A gesture so far. Its distance and steps are negative if it goes up or left.
pub data Gesture {
  direction: Direction,
  source: Source,
  cause: Cause,
  start: Duration,
  end: Duration,  // The time of its latest event.
  distance: F64,
  steps: Int,
  // Whether it's now coasting on momentum, and how much of the distance it has coasted.
  is_momentum: Bool,
  momentum_distance: F64,
}

// Where a gesture stood at the latest change of settings. Smooth steps are counted from there.
pub data Mark {
  distance: Length = 0,
  steps: Steps = 0,
  // How many of those steps it had taken in paging mode.
  pages: Steps = 0,
  // How much of its slip toward a reversal came before the change, and so can earn no steps.
  stale_slip: Slip = 0,
}

// Unlike a Gesture's, these numbers are exact, and are measured in the gesture's own direction.
pub type Track {
  pub readonly direction: Direction,
  pub readonly source: Source = :unknown,
  pub readonly cause: Cause,
  start: Duration,
  pub readonly end: Duration,
  pub readonly distance: Length = 0,
  pub readonly steps: Steps = 0,
  pub readonly is_momentum: Bool = false,
  pub readonly momentum_distance: Length = 0,
  // How far it has gone while its source was unknown.
  pub readonly unknown_distance: Length = 0,
  // How far the fingers have slipped back from the furthest point that they reached.
  pub readonly slip_to_make_up: Slip = 0,
  // How much of that counts toward a reversal. A drift back along a curve doesn't.
  pub readonly slip_toward_reversal: Slip = 0,
  // How far its latest unbroken run of sideways events went.
  aside: Aside = 0,
  // How far it has lately gone right or down on the other axis, up to the most that matters.
  lean: Lean = 0,
  // How much further it has lately gone sideways than along its axis, likewise.
  veer: Veer = 0,
  pub readonly mark: Mark = Mark {},
}
  claim @steps <= @distance * most_notches
  claim @momentum_distance <= @distance and @unknown_distance <= @distance
  claim @source == :smooth or @slip_to_make_up == 0
  claim @mark.pages <= @mark.steps <= @steps and @mark.steps <= @mark.distance * most_notches
  claim @mark.stale_slip <= @slip_toward_reversal <= @slip_to_make_up

// Its first motion may include a tremor or a slip, and this much of that came before a change of
// settings.
pub fn Track.new(direction: Direction, cause: Cause, time: Duration, stale: Length) -> Track {
  Track { direction, cause, start: time, end: time, mark: Mark { distance: stale } }
}

// Whether this motion goes the other way. One that goes further sideways than backward is a curve,
// if the gesture already leans to that side. If it's no diagonal, it has to go against a lean.
fn Track.is_opposed_by(self, motion: Motion) -> Bool {
  if motion.along(@direction) >= 0 { return false }
  if motion.direction().opposes(@direction) { return true }
  leaning = if motion.beside(@direction.axis) < 0 { -@lean } else { @lean }
  if motion.is_across(@direction.axis) { leaning <= -clear_change } else { leaning < clear_change }
}

// Whether this motion, with the slip before it, clearly goes the other way.
pub fn Track.is_reversed_by(self, motion: Motion) -> Bool {
  @is_opposed_by(motion) and @slip_toward_reversal - motion.along(@direction) >= clear_change
}

// Whether this motion, with the sideways ones before it, clearly goes along the other axis.
pub fn Track.is_turned_by(self, motion: Motion) -> Bool {
  motion.is_across(@direction.axis) and @aside + motion.size() >= clear_change
}

// Whether it has curved off to one side. One event can't tell, as a slow tail is rounded every way.
fn Track.has_veered(self) -> Bool { @veer >= clear_change }

// The axis that the movement is along, as of this motion.
pub fn Track.heading(self, motion: Motion) -> Axis {
  if not @has_veered() { return motion.direction().axis }
  if @direction.axis == :vertical { :horizontal } else { :vertical }
}

pub fn Track.is_locked(self) -> Bool { @distance >= lock_distance or @steps > 0 }

// There has to be room for the motion, and only fingers may stray from the gesture's direction.
pub spec fn Track.can_take(self, motion: Motion, source: Source) -> Bool {
  @distance + motion.size() <= max_length
    and (source == :smooth or (@source != :smooth and motion.direction() == @direction))
}

// A gesture never moves backward. A slip has to be made up before it moves on, so that trembling
// fingers don't creep.
fn Track.advance(edit self, motion: Motion, is_momentum: Bool) {
  proved require @can_take(motion, @source)

  ahead = motion.along(@direction) - @slip_to_make_up
  @end = motion.time
  @distance += max(ahead, 0)
  @is_momentum = is_momentum
  if is_momentum { @momentum_distance += max(ahead, 0) }
  if @source == :unknown { @unknown_distance += max(ahead, 0) }

  // A swipe that has curved off to one side can drift back a long way. That's no start of a
  // reversal.
  is_opposed = @is_opposed_by(motion)
  back = @slip_toward_reversal - motion.along(@direction)
  @slip_toward_reversal = if @has_veered() and not is_opposed {
    0
  } else {
    back.clamp(0, clear_change)
  }

  @slip_to_make_up = (-ahead).clamp(0, clear_change)
  @mark.stale_slip = min(@mark.stale_slip, @slip_toward_reversal)

  sideways = motion.beside(@direction.axis)
  if not is_opposed {
    @lean = (@lean + sideways).clamp(-lock_distance, lock_distance)
  }

  @veer = (@veer + sideways.abs() - motion.along(@direction).abs()).clamp(0, lock_distance)
  @aside = if motion.is_across(@direction.axis) {
    min(@aside + motion.size(), clear_change)
  } else {
    0
  }
}

// Takes a step for each notch. The event that gets a wheel recognized also makes up for the
// gesture's earlier notches, and for those that were missed in the gesture before it. Unless the
// whole gesture is known to be this wheel's, only what it went from an unknown source counts.
pub fn Track.turn_wheel(
  edit self,
  motion: Motion,
  notch: Notch,
  missed: Missed,
  is_all_notches: Bool,
) {
  proved require @can_take(motion, :wheel) and motion.size() >= pixel

  if @source != :wheel {
    earlier = if is_all_notches { @distance } else { @unknown_distance }
    @steps = max(@steps, nearest_notches(earlier, notch))
  }

  @source = :wheel
  @advance(motion, false)
  @steps += nearest_notches(motion.size(), notch) + missed
}

// Moves on by a hinted wheel's motion, whose count has completed this many notches.
pub fn Track.turn_hinted_wheel(edit self, motion: Motion, notches: Notches) {
  proved require @can_take(motion, :wheel) and motion.size() > 0

  @source = :wheel
  @advance(motion, false)
  @steps += notches
}

// Moves on by a motion that isn't known to be a wheel's.
pub fn Track.glide(edit self, motion: Motion, source: Source, is_fading: Bool) {
  proved require @can_take(motion, source)

  @source = source
  @advance(motion, source == :smooth and is_fading)
}

// How many steps it has taken in paging mode, given the mode that's in force.
pub fn Track.pages(self, mode: Mode) -> Int {
  @mark.pages + if mode == :paging { @steps - @mark.steps } else { 0 }
}

// The settings are changing from this mode, so the distance so far earns no more smooth steps.
pub fn Track.count_afresh(edit self, mode: Mode) {
  @mark = Mark {
    distance: @distance,
    steps: @steps,
    pages: @pages(mode),
    stale_slip: @slip_toward_reversal,
  }
}

// Takes the steps that the distance since the mark has earned. If the latest motion may yet turn
// out to have been some notches, it takes no more steps than that, since a step can't be taken
// back.
pub fn Track.count_distance(edit self, mode: Mode, step_size: StepSize, notches: Length?) {
  claim @unspent(step_size) + (@steps - old @steps) * step_size == (old self).unspent(step_size)

  earned = @mark.steps + (@distance - @mark.distance) / step_size
  allowed = match mode {
    :paging if @mark.pages > 0 => @steps  // One swipe never turns a second page.
    :paging => min(earned, @mark.steps + 1)
    :scrolling if @source == :unknown => min(earned, @steps + 1)
    :scrolling if notches is some(count) => min(earned, @steps + count)
    :scrolling => earned
  }

  @steps = max(@steps, allowed)
}

pub fn Track.gesture(self) -> Gesture {
  Gesture {
    direction: @direction,
    source: @source,
    cause: @cause,
    start: @start,
    end: @end,
    distance: to_pixels(@direction.sign * @distance),
    steps: @direction.sign * @steps,
    is_momentum: @is_momentum,
    momentum_distance: to_pixels(@direction.sign * @momentum_distance),
  }
}

// For the laws in laws/: the distance and the slip since the mark that have made no step.
pub spec fn Track.unspent(self, step_size: StepSize) -> Int {
  fresh_slip = @slip_toward_reversal - @mark.stale_slip
  max(@distance - @mark.distance - (@steps - @mark.steps) * step_size, 0) + fresh_slip
}
