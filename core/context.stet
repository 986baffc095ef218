// How a motion follows on from what came before it. The less it looks like more of the same, the
// likelier it is to be a wheel's.

import ./motion { Direction, Length, Motion, pixel }
import ./notch { Notch }
import ./pace { Pace }

// A touchpad's frames come sooner than this, unless they're merged.
pub const longest_frame = 45ms

// What came just before a motion. A change of hint counts as a pause.
pub type Backdrop = pause | stall | tremor | gesture(Flow)

// A gesture's direction, its latest motion and its pace.
pub data Flow { direction: Direction, last: Motion, pace: Pace }

pub type Context =
  | at_rest      // It follows a pause.
  | stalled      // It follows a long silence, but could be the rest of the movement before that.
  | turned       // It goes another way than the motion before it.
  | interrupted  // It leaps out of a fade, or comes well after a tremor.
  | easing       // It goes on at nearly the same size, as a slow fade would.
  | moving       // It goes on at any other size.

// The context of a motion that goes this way and this far, after this gap.
pub fn Backdrop.context(self, direction: Direction, size: Length, gap: Duration) -> Context {
  match self {
    :pause => :at_rest
    :stall => :stalled
    // What came only a frame ago may have been a swipe's start, and not a tremor.
    :tremor => if gap < longest_frame { :moving } else { :interrupted }
    :gesture(flow) if direction != flow.last.direction() => :turned
    :gesture(flow) if flow.pace.is_interrupted_by(size, gap) => :interrupted
    :gesture(flow) => continuing(flow.last, size)
  }
}

// The context of a motion of this size that doesn't break with the one before it.
pub fn continuing(last: Motion, size: Length) -> Context {
  if (size - last.size()).abs() <= 3 * pixel { :easing } else { :moving }
}

// Whether a notch that went this way would break away from it, or rise straight out of its fade.
pub fn Backdrop.is_broken_by(self, direction: Direction, notch: Notch, gap: Duration) -> Bool {
  if self is :gesture(flow) and direction == flow.direction {
    is_rise = notch > flow.last.size() and continuing(flow.last, notch) != :easing
    return is_rise and flow.pace.fade is not none and not flow.pace.is_surging()
  }

  @context(direction, notch, gap) is :turned | :interrupted
}
