// The package's laws, in a file for each rule that README.md calls proved. Users can't import them.
//
// Each `pub fn` in those files is a law, and makes real calls. Most return whether their law held,
// and claim that it always does. They return true for any input that they don't cover. A law about
// a run of events may make each call through a `push_for_` or `call_for_` helper. That makes just
// the one call, and its claims carry the proof from one event to the next.
//
// These conditions go for all of them:
// - An event's direction is that of its larger amount, and amounts are read to a millionth of a
//   pixel.
// - A law holds whatever came before it, including changes of settings.
// - A law about a run of events is for settings that stay the same, and for no other events or
//   ticks between them, unless it says otherwise. That rules out even the empty events that some
//   systems send as fingers land and lift.

part laws/swipes        // One swipe, one page.
part laws/wheels        // One notch, one step.
part laws/drags         // Drags.
part laws/fresh_starts  // Reversals and fresh swipes.
part laws/hints         // Hints.
part laws/settings      // Changing the settings.
part laws/any_stream    // Any stream.

import ./core/context { Context, continuing }
import ./core/device { Device, Evidence, Suspect }
import ./core/motion { Direction, Length, Motion, max_length, pixel, to_pixels }
import ./core/notch { Notch, is_whole_notches, nearest_notches }
import ./core/track { Mark, Mode, Track }
import ./wheelstream { Event, Interpreter, Options, Update }

// The terms that several of those files use.

// A pause is any silence that's longer than the `pause` option, so a law that says "no pause"
// doesn't cover a stall.
fn follows_pause(interpreter: Interpreter, next: Motion) -> Bool {
  gesture = interpreter.gesture() else return true
  next.time - gesture.end > interpreter.pause
}

// A rest is a silence of over a second and over the pause. `finish` makes one too.
fn follows_rest(interpreter: Interpreter, next: Motion) -> Bool {
  next.time - (interpreter.last_moved() else return true) > max(interpreter.pause, 1s)
}

// The steps that a distance earns are one for each step size since the gesture's mark. That's where
// it stood at the latest change of settings, and is at zero with no change.
fn fresh_distance(track: Track) -> Int { track.distance - track.mark.distance }

fn fresh_steps(track: Track) -> Int { track.steps - track.mark.steps }

// Whether a smooth gesture lacks a step that its distance earns.
fn is_short(interpreter: Interpreter) -> Bool {
  held = interpreter.current_track() else return false
  held.source == :smooth and fresh_steps(held) < fresh_distance(held) / interpreter.step_size
}

type Call = push(Event) | tick(Duration) | change(Mode, F64)

fn make_call(edit interpreter: Interpreter, call: Call) -> Update {
  match call {
    :push(event) => interpreter.push(event)
    :tick(now) => Update { ended: interpreter.tick(now) }
    :change(mode, step_size) => {
      interpreter.change_settings(mode, step_size)
      Update {}
    }
  }
}

type Few = Int where 0 <= it <= 3

fn device_after(device: Device, next: Motion, gap: Duration, context: Context) -> Device {
  var after = copy device
  after.weigh(Evidence { size: next.size(), is_straight: next.is_straight(), gap, context })
  after
}
