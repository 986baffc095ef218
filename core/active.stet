// A gesture that's under way, and what the next motion does to it.

part stall

import ./context { Backdrop, Flow }
import ./device { Source }
import ./level { Level, rounding_noise }
import ./motion { Length, Motion, pixel }
import ./pace { Pace }
import ./track { Cause, Missed, StepSize, Track, clear_change, most_missed }

pub data Active {
  track: Track,
  pace: Pace,
  course: Course,
  last: Motion,
  // The latest suspected notches that took no step. They get theirs if the wheel is back.
  missed: Missed = 0,
  // Whether hinted momentum began it, so that it's only the tail of an earlier swipe.
  is_tail: Bool,
}

pub fn Active.new(track: Track, first: Motion, gap: Duration?) -> Active {
  pace = Pace.new(first, gap)
  course = Course { motion: first, level: pace.last, is_timed: gap is not none }
  Active { track, pace, course, last: first, is_tail: first.hint == :momentum }
}

// Takes the next motion as its latest, but leaves the track to be moved on.
pub fn Active.observe(edit self, next: Motion, gap: Duration) {
  has_landed = @pace.has_landed_by(next, gap)
  @pace.observe(next, gap, @track.heading(next))
  @course = @course.after(next, @pace.last, has_landed)
  @missed = @missed_before(next)
  @last = next
}

// What it is to a motion that follows it with no pause.
pub fn Active.backdrop(self) -> Backdrop {
  :gesture(Flow { direction: @track.direction, last: @last, pace: @pace })
}

// Why the next motion begins a new gesture, if it does.
pub fn Active.boundary(self, next: Motion, gap: Duration, source: Source) -> Cause? {
  is_backward = next.direction().opposes(@track.direction)

  // A wheel doesn't slip, so each of its changes of direction is meant.
  if source != :smooth and next.direction() != @track.direction {
    return if is_backward { :reversal } else { :turn }
  }

  if @track.is_reversed_by(next) { return :reversal }
  if source == :wheel {
    return if @track.source == :smooth { :new_device } else { none }
  }

  // A single notch may have been the start of this swipe, which then has had its page.
  if @track.source == :wheel and @track.steps > 1 { return :new_device }
  if source == :unknown { return none }

  // Fingers can curve, but momentum can't, so whatever crosses it is new.
  may_turn = not @track.is_locked() or @pace.fade == @track.direction.axis
  if may_turn and @track.is_turned_by(next) { return :turn }

  // A push the other way waits until it's a clear reversal.
  may_push = not is_backward and next.hint != :momentum
  if may_push and @pace.is_pushed_by(next, gap) { :push } else { none }
}

// Whether the latest motion may complete the gesture's page. If the start of a push could, or a
// tail by itself, that swipe would turn two.
pub fn Active.may_turn_page(self) -> Bool {
  if @last.hint == :momentum { not @is_tail } else { not @pace.is_surging() }
}

// Hinted momentum carries on any gesture but a wheel's, unless it reverses or turns.
pub fn Active.is_carried_on_by(self, next: Motion) -> Bool {
  next.hint == :momentum
    and @track.source != :wheel
    and @boundary(next, next.time - @last.time, :smooth) is none
}

// The missed notches that are still owed when this motion comes. A change of direction drops them.
pub fn Active.missed_before(self, next: Motion) -> Missed {
  if @missed > 0 and next.direction() == @last.direction() { @missed } else { 0 }
}

// The missed notches once the latest motion has moved the track on to this one. If that motion is
// no suspected notch, the wheel has either made them up or turned out not to be there.
pub fn Active.missed_after(self, moved: Track, suspected: Length?) -> Missed {
  notches = suspected else return 0
  (@missed + notches - (moved.steps - @track.steps)).clamp(0, most_missed)
}
