// Infers whether events come from a notched wheel or a smooth source, and how large a notch is.
//
// A wheel starts at full size, keeps to one axis at a time, and repeats one amount or its
// multiples. Mistaking a touchpad for a wheel skips pages, while the other mistake only makes
// scrolling slower. So the easier a notch is for a touchpad to imitate, the more is asked of it.

import ./context { Backdrop, Context, longest_frame }
import ./guess { Guess, repeats_to_recognize }
import ./motion { Length, Motion, pixel }
import ./notch {
  Notch, Scale, is_about_one_notch, is_same_notch, is_spun_notches, is_whole_notches,
  nearest_notches, scale_of,
}

pub type Source = unknown | wheel | smooth

// What the latest events will turn out to be, if their guess gets enough repeats.
type Suspicion =
  | new_wheel(Guess)      // A wheel that isn't known.
  | known_wheel(Guess)    // The known wheel, coming back in the middle of smooth movement.
  | coarser_notch(Guess)  // The wheel in use, with a multiple of its notch as a new one.

// In the middle of smooth movement, a guess is of the known wheel if that could have sent it.
fn Suspicion.midway(guess: Guess, known: Notch?) -> Suspicion {
  is_known = known is some(notch) and is_whole_notches(guess.notch, notch)
  if is_known { :known_wheel(guess) } else { :new_wheel(guess) }
}

fn Suspicion.guess(self) -> Guess {
  match self {
    :new_wheel(guess) | :known_wheel(guess) | :coarser_notch(guess) => guess
  }
}

// Whole notches of a known tiny wheel, some of them merged, just after a pause. A swipe may begin
// with those too, so their source is unknown until enough single notches have come.
data Opening {
  singles: Singles = 0,
  // Whether some earlier part of it fitted no other wheel.
  had_no_rival: Bool = false,
}

const singles_to_confirm = 3
pub type Singles = Int where 0 <= it <= singles_to_confirm

// A wheel is spinning once it has sent this many events since a pause.
const spinning_run = 2
type Run = Int where 0 <= it <= spinning_run

// It only follows the motions that have no hint, so "the latest motion" is the latest of those.
pub type Device {
  pub readonly source: Source = :unknown,
  // The notch of the wheel that was last recognized.
  pub readonly notch: Notch? = none,
  suspicion: Suspicion? = none,
  opening: Opening? = none,
  // How many events the wheel has sent since a pause, up to the most that matters.
  run: Run = 0,
}
  claim @source != :wheel or (@notch is not none and @run > 0)
  claim if @source == :smooth and @notch is some(notch) { scale_of(notch).is_distinct }
  claim if @source == :smooth and @guess() is some(guess) { scale_of(guess.notch).is_distinct }
  claim if @suspicion is some(suspicion) {
    match @source {
      :unknown => suspicion is :new_wheel(_)
      :smooth => suspicion == Suspicion.midway(suspicion.guess(), @notch)
      :wheel => suspicion is :coarser_notch(_)
    }
  }
  claim if @opening is some(opening) {
    opening.singles < singles_to_confirm
      and @source == :unknown
      and @notch is some(notch)
      and scale_of(notch) == :tiny
  }

pub fn Device.new() -> Device { Device {} }

// What a motion with no hint shows of the device that sent it.
pub data Evidence { size: Length, is_straight: Bool, gap: Duration, context: Context }

// The gap is the time since the motion before, and is ignored after a pause.
pub fn Device.observe(edit self, next: Motion, gap: Duration, before: Backdrop) {
  // A hinted motion leaves nothing to infer, and says nothing of the devices that have no hints.
  if next.hint is not none { return }

  size = @rounded_notch(next, gap, before) else next.size()
  context = before.context(next.direction(), size, gap)
  @weigh(Evidence { size, is_straight: next.is_straight(), gap, context })
}

// The known notch, if this motion may be its return, rounded to whole pixels. It then counts as
// exact. That takes a break with what came before, since a swipe and its tail come near a notch too
// easily.
fn Device.rounded_notch(self, next: Motion, gap: Duration, before: Backdrop) -> Notch? {
  notch = try @notch
  is_near = next.is_straight() and is_same_notch(next.size(), notch)
  if is_near and before.is_broken_by(next.direction(), notch, gap) { notch } else { none }
}

// Labels the motion and updates the suspicion, and then recognizes a wheel if there's enough to.
pub fn Device.weigh(edit self, next: Evidence) {
  if @is_known_wheel(next) {
    run = if next.context == :at_rest { 1 } else { min(@run + 1, spinning_run) }
    suspicion = @coarser_guess(next).map(guess => Suspicion.coarser_notch(guess))
    self = Device { source: :wheel, notch: @notch, suspicion, run }
  } else if @returning_guess(next) is some(guess) {
    self = Device { source: :smooth, notch: @notch, suspicion: :known_wheel(guess) }
  } else {
    self = @in_doubt_after(next)
  }

  if @suspicion is some(suspicion) and suspicion.guess().repeats == repeats_to_recognize {
    notch = if suspicion is :known_wheel(_) { @notch } else { suspicion.guess().notch }
    run: Run = if next.context == :at_rest { 1 } else { spinning_run }
    self = Device { source: :wheel, notch, run }
  }
}

// The device after a motion that doesn't pass for the known wheel's by itself.
fn Device.in_doubt_after(self, next: Evidence) -> Device {
  guess = @next_guess(next)
  opening = @next_opening(next)
  if opening?.singles == singles_to_confirm {
    return Device { source: :wheel, notch: @notch, run: spinning_run }
  }

  is_open = next.context == :at_rest or @source != :smooth
  if opening is not none or (is_open and guess is not none) {
    suspicion = guess.map(guessed => Suspicion.new_wheel(guessed))
    return Device { source: :unknown, notch: @notch, suspicion, opening }
  }

  // Slow fingers send a small notch's amounts, so only a distinct one is remembered.
  notch = if @notch is some(known) and scale_of(known).is_distinct { @notch } else { none }
  suspicion = guess.map(guessed => Suspicion.midway(guessed, notch))
  Device { source: :smooth, notch, suspicion }
}

// The guess behind any suspicion. One kind can take it over from another.
fn Device.guess(self) -> Guess? { @suspicion?.guess() }

// The label for the motion that it has just observed.
pub fn Device.source_of(self, latest: Motion) -> Source {
  hint = latest.hint else return @source
  if hint == :wheel { :wheel } else { :smooth }
}

// The notch size, if the latest motion was a wheel's.
pub fn Device.turning_notch(self) -> Notch? {
  if @source == :wheel { @notch } else { none }
}

// The notch size, if the latest motion is labeled smooth but may be the known wheel coming back.
pub fn Device.returning_notch(self) -> Notch? {
  if @suspicion is some(:known_wheel(_)) { @notch } else { none }
}

// How many notches the motion that it has just observed is, if it's that wheel's.
pub fn Device.suspected_notches(self, latest: Motion) -> Length? {
  if latest.hint is none { nearest_notches(latest.size(), try @returning_notch()) } else { none }
}

// The notch size, if the latest motion is labeled unknown but its gesture is all whole notches.
pub fn Device.opening_notch(self) -> Notch? {
  if @opening is none { none } else { @notch }
}

// Whether this motion is the known wheel's, with no need to wait for more.
fn Device.is_known_wheel(self, next: Evidence) -> Bool {
  notch = @notch else return false
  if not next.is_straight { return false }

  // A tail passes through many sizes, so being one of them isn't enough.
  if @source != :wheel and next.context != :at_rest {
    if next.context == :stalled { return is_about_one_notch(next.size, notch) }
    return next.context is :turned | :interrupted and next.size == notch
  }

  is_spinning = next.context != :at_rest and @run == spinning_run
  if not is_whole_notches(next.size, notch) {
    return is_spinning and is_spun_notches(next.size, notch)
  }

  count = nearest_notches(next.size, notch)

  // A swipe's first frames may be merged into something near a multiple, such as 359. A notch
  // that's a round number wouldn't have needed that rounding.
  if next.context == :at_rest and count > 1 and notch % (10 * pixel) == 0 {
    return next.size % notch == 0
  }

  // Too many swipes begin like 3 6 12.
  scale_of(notch) != :tiny or count == 1 or is_spinning
}

// The guess, if this motion may be the known wheel's, in the middle of another device's movement.
// It starts at a single notch, and can go on through merged and rounded ones.
fn Device.returning_guess(self, next: Evidence) -> Guess? {
  notch = try @notch
  size = next.size
  if @source == :wheel or next.context == :at_rest or not next.is_straight { return none }
  if not scale_of(notch).is_distinct or not scale_of(size).is_distinct { return none }

  // At a touchpad's rate, a slow tail looks like rounded or merged notches, so only exact ones
  // count.
  is_frame = next.gap < longest_frame
  if @suspicion is some(:known_wheel(guess)) {
    if not is_whole_notches(size, notch) { return none }
    is_exact =
      size == guess.notch and size % notch == 0 and next.gap >= scale_of(notch).shortest_gap
    return if is_exact or not is_frame { guess.counting(size) } else { Guess.starting_at(size) }
  }

  // A swipe's second frame can leap to any size, and comes sooner than a hand can change devices.
  is_second_frame = @source == :unknown and next.gap < Scale.medium.shortest_gap
  is_one_notch = if is_frame {
    size == notch and next.context != :easing
  } else {
    is_about_one_notch(size, notch)
  }

  if is_one_notch and not is_second_frame { Guess.starting_at(size) } else { none }
}

// The guess at a wheel of any notch, if this motion goes on with one or may start one.
fn Device.next_guess(self, next: Evidence) -> Guess? {
  if not next.is_straight { return none }
  size = next.size

  // A guess that began in the middle of other movement has to keep to one size.
  is_midway = @source == :smooth or @opening?.had_no_rival == true
  if @guess() is some(guess) and (not is_midway or size == guess.notch) {
    if next.context != :at_rest {
      if guess.extended(size, next.gap) is some(extended) { return extended }
    } else if is_about_one_notch(size, guess.notch) {
      // Across a pause, a multiple could as well be another device's.
      return guess.counting(size)
    }
  }

  // A touchpad repeats itself too, but only in the middle of its movement.
  may_start = match next.context {
    :at_rest => true
    :stalled | :turned | :interrupted => @source == :wheel or scale_of(size).is_distinct
    :moving => @source == :wheel
    :easing => false  // What eases off a notch is a fade, and not another wheel.
  }

  if may_start { Guess.starting_at(size) } else { none }
}

// The opening, if this motion begins one or keeps to it: one way, and at a wheel's rate.
fn Device.next_opening(self, next: Evidence) -> Opening? {
  notch = try @notch
  if scale_of(notch) != :tiny or not next.is_straight { return none }
  if not is_whole_notches(next.size, notch) { return none }
  if next.context == :at_rest { return Opening {} }
  if next.context == :turned or next.gap < Scale.tiny.shortest_gap { return none }

  // A wheel that's in use but isn't spinning yet has sent one single notch.
  if @source == :wheel { return Opening { singles: 1 } }
  var opening = try @opening
  if next.size == notch {
    opening.singles = min(opening.singles + 1, singles_to_confirm)
  }

  if @suspicion is none { opening.had_no_rival = true }
  opening
}

// The guess at a coarser notch, after one of the known wheel's motions. If whole gestures keep
// being made of one multiple, such as 107 106 107 from a notch of 53, then the user has zoomed the
// page or picked up another mouse.
fn Device.coarser_guess(self, next: Evidence) -> Guess? {
  size = next.size
  if nearest_notches(size, try @notch) == 1 { return none }
  latest = try Guess.starting_at(size)

  // A new notch may pass for the known one's multiple only when it's rounded one way, so a guess
  // lasts through events that are labeled unknown.
  if @source != :smooth and @guess() is some(guess) and is_same_notch(size, guess.notch) {
    repeats = guess.repeats + if next.context == :at_rest { 1 } else { 0 }
    return Guess { ..latest, repeats: min(repeats, repeats_to_recognize) }
  }

  if next.context == :at_rest { latest } else { none }
}

// The rest is for the laws in laws/.

// Whether the latest motions would fit a wheel, other than the one that's in use.
pub fn Device.suspects_a_wheel(self) -> Bool { @suspicion is not none }

// An amount that's suspected of being a wheel's, and how often it has been counted.
pub data Suspect { size: Notch, sightings: Sightings }

type Sightings = Int where 1 <= it <= repeats_to_recognize + 1

pub fn Device.suspect(self) -> Suspect? {
  @guess().map(guess => Suspect { size: guess.notch, sightings: guess.repeats + 1 })
}

// How many single notches a tiny wheel's opening has had, if one is under way.
pub fn Device.opening_singles(self) -> Singles? { @opening?.singles }

pub spec fn Device.is_spinning(self) -> Bool { @run == spinning_run }

// Any suspicion is of at least this size, and has been counted at most this many times.
pub spec fn Device.only_suspects_from(self, size: Int, count: Int) -> Bool {
  guess = @guess() else return true
  guess.notch >= size and guess.repeats < min(count, repeats_to_recognize)
}

// Any suspicion comes from this motion, which was the latest.
pub spec fn Device.suspects_from(self, last: Motion) -> Bool {
  guess = @guess() else return true
  size = last.size()
  guess.last_size == size
    and if @source == :smooth {
      size >= 30 * pixel and (guess.notch == size or @returning_notch() is not none)
    } else {
      size > 25 * pixel or guess.notch <= 26 * pixel
    }
}

// No wheel can be recognized in sizes that rise and then fall from here, unless one is repeated.
pub spec fn Device.needs_a_repeat(self, last: Motion, has_peaked: Bool) -> Bool {
  guess = @guess() else return true
  if guess.repeats == 0 { return has_peaked or guess.notch <= last.size() }
  guess.repeats == 1 and has_peaked and guess.notch >= last.size()
}

// Any suspicion is of this size, and has been counted at most this many times.
pub spec fn Device.has_seen_at_most(self, count: Int, size: Int) -> Bool {
  guess = @guess() else return true
  guess.notch == size and guess.repeats < count
}

pub spec fn Device.has_seen_exactly(self, count: Int, size: Int) -> Bool {
  @guess() is some(guess) and guess.notch == size and guess.repeats + 1 == count
}
