# wheelstream

Separates raw scroll events into deliberate gestures. It takes timestamped amounts, and nothing about the device. It tells a notched wheel from a touchpad, recognizes fading momentum, spots a new push during the fade, and locks onto an axis. Each gesture comes back as both a smooth distance and whole steps, so a slide viewer turns one page for a swipe and not ten.

## Use it
Add it with `stet add DIR input/wheelstream`, where DIR is this folder.

```stet
import input/wheelstream { Event, Interpreter, Options }

fn main() {
  var scroll = Interpreter.new(Options { mode: :paging }), page = 1
  for frame, y in [2.0, 9.0, 31.0, 60.0, 52.0, 44.0, 37.0, 30.0, 24.0, 18.0] {
    page += scroll.push(Event { time: frame * 16ms, y }).steps
  }

  Console.print("page {page}")  // page 2
}
```

`stet run demo/main.stet` plays a longer session. For JavaScript, build it with `stet build --lib js wheelstream.stet -o dist/js`:

```js
import { Interpreter } from "./dist/js/index.js";

const scroll = new Interpreter({ mode: "paging" });
let page = 1;
addEventListener("wheel", event => {
  const unit = event.deltaMode === 0 ? "pixels" : "lines";
  page += scroll.push({ time: event.timeStamp, x: event.deltaX, y: event.deltaY, unit }).steps;
});
```

Pass each event's own timestamp, and not the time at which you handle it. Amounts are pixels, and right and down are positive. **If your system counts in lines or clicks, such as 1 or 3 for a notch, pass `unit: :lines`.** A line counts as 40 pixels.

| Call | What it does |
|-|-|
| `push(event)` | Returns an Update: the `distance` and `steps` to apply now, the `gesture` so far, and the one that `ended`, if any. It fails for an amount that isn't finite, an event that's older than the movement under way, or a gesture of over 9 billion pixels. |
| `tick(now)` | Returns the gesture if it has ended in silence. Call it from a timer if you want to hear of that before the next event. |
| `finish()` | Ends the gesture now, and lets time start again. The wheel stays known. |
| `gesture()`, `notch_size()` | The gesture under way, and the recognized wheel's notch in pixels. |
| `interpret(events, options)` | Splits a whole recording into gestures. |

| Option | Default | Meaning |
|-|-|-|
| `mode` | `:scrolling` | Smooth movement steps once for each `step_size`, or with `:paging`, once for each gesture. A wheel steps once for each notch in both. |
| `step_size` | `40.0` | The pixels in a step. |
| `pause` | `200ms` | The silence that ends a gesture. |

A Gesture has a `direction`, a `source` (`wheel`, `smooth` or still `unknown`), a `cause` (`pause`, `push`, `reversal`, `turn` or `new_device`), its `start` and `end`, its signed `distance` and `steps`, `is_momentum`, and the `momentum_distance` that's part of its distance. NOTES.md has the thresholds, and the streams that can't be told apart.

## What's proved
- In paging mode, a gesture that isn't labeled as a wheel's never has more than one step.
- In paging mode, a swipe whose amounts rise and then fall, in one direction and with no pause, stays one gesture and turns at most one page, whatever came before it. That's for a swipe that doesn't imitate a wheel: its gesture's first event is labeled smooth, or else is labeled unknown, has at most 25 pixels and is followed in under 45 ms. It also mustn't repeat an amount of 30 pixels or more, unless it started that gently and no wheel is known.
- While a recognized wheel is the device in use, an event of exactly one notch is exactly one step, at any speed and in any direction. For notches of 10 pixels or more, an exact multiple is as many steps, unless it has just been learned as the new notch size.
- An event that goes 8 pixels the other way begins a new gesture. That has the event's distance and at most 8 pixels more, and unless it's a wheel's, no step that this distance doesn't earn.
- A gesture keeps its direction, and its updates' steps go that way and add up to its total.
- A refused event changes nothing, and no call panics.

## What's only tested
Recognizing a wheel, rounded notches, switching devices, labeling momentum, spotting a push, surviving a stall, the sums of distances, which events are refused, and that a swipe turns at least one page. So are noisy swipes: the tests simulate 6,000 sessions at 60 to 144 Hz, with unsteady fingers, late timestamps and up to 40% of frames merged. None turns an extra page, and 2 of 2,000 second swipes are missed. No recording of real hardware has been tried.
