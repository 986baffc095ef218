# wheelstream

A slide viewer that turns a page for each scroll event will skip ten pages on a touchpad, because one swipe sends dozens of events, and the system keeps adding momentum after the fingers lift. This package sorts raw scroll events into deliberate gestures, so that a swipe turns one page, and so does each notch of a mouse wheel.

It only needs each event's time and amounts. From those it tells a wheel from a touchpad, recognizes fading momentum, spots a new swipe during the fade, and keeps each gesture on one axis. You get each gesture both as a smooth distance and as whole steps.

## Turning pages
Add the package to your project with `stet add DIR input/wheelstream`, where DIR is this folder. Make an interpreter in paging mode, push each event to it, and move by the steps that come back. This program sends it one swipe:

```stet
import input/wheelstream { Event, Interpreter, Options }

fn main() {
  var scroll = Interpreter.new(Options { mode: :paging }), page = 1
  for frame, y in [2.0, 9.0, 31.0, 60.0, 52.0, 44.0, 37.0, 30.0, 24.0, 18.0] {
    page += scroll.push(Event { time: frame * 16ms, y }).steps
  }

  Console.print("page {page}")  // This prints "page 2".
}
```

`stet run demo/main.stet` plays a longer session. For a web page, build the package with `stet build --lib js wheelstream.stet -o dist/js`, and load this as a module:

```js
import { Interpreter } from "./dist/js/index.js";

const scroll = new Interpreter({ mode: "paging" });
let page = 1;
addEventListener("wheel", event => {
  const unit = event.deltaMode === 0 ? "pixels" : "lines";
  page += scroll.push({ time: event.timeStamp, x: event.deltaX, y: event.deltaY, unit }).steps;
  console.log(`page ${page}`);
});
```

When you send events:
- Amounts are pixels, and right and down are positive. **If your system counts in lines or clicks, such as 1 or 3 for a notch, pass `unit: :lines`.** A line counts as 40 pixels.
- Pass each event's own timestamp, and not the time at which you handle it.
- Send both axes in one event, since separate ones can skip dozens of pages.
- If you throttle events, add their amounts together and drop none. Send them more often than the `pause`, or each can turn a page.

## Calls and options
| Call | What it does |
|-|-|
| `push(event)` | Returns the `distance` and `steps` to apply now, the `gesture` so far, and the one that `ended`, if any. It fails for an amount that isn't finite, a wheel's count that's out of range, an event that's older than the movement under way, or a gesture of over 9 billion pixels. |
| `tick(now)` | Returns the gesture if it has ended in silence. Call it from a timer if you want to hear of that before the next event. |
| `finish()` | Ends the gesture now, drops what's left of a hinted wheel's counts, and lets time start again. The wheel stays known. |
| `change_settings(mode, step_size)` | Sets both from the next event on. In JavaScript it's `changeSettings`. |
| `gesture()`, `notch_size()` | Return the gesture under way, and the recognized wheel's notch in pixels. |
| `interpret(events, options)` | Splits a whole recording into gestures. |

| Option | Default | Meaning |
|-|-|-|
| `mode` | `:scrolling` | Smooth movement steps once for each `step_size`, or with `:paging`, once for each gesture. A wheel steps once for each notch in both. |
| `step_size` | `40.0` | This many pixels make a step. |
| `pause` | `200ms` | A longer silence than this ends a gesture. |

A gesture has a `direction`, a `source` (`wheel`, `smooth` or still `unknown`), a `cause` (`pause`, `push`, `reversal`, `turn` or `new_device`), a `start` and an `end`, and a signed `distance` and `steps`. `is_momentum` says whether it's coasting, and `momentum_distance` is the part of its distance that it has coasted.

If your mode or step size depends on the zoom or the layout, change them between any two events. The gesture goes on and the wheel stays known, but only the distance after the change earns smooth steps. So don't change the step size on every frame of an animation, or a drag may take no steps. Passing the settings that are already in force changes nothing, and a bad step size fails with `:step_size`.

## Hints
If your system says what sent an event, pass that on, as in `Event { time, y, hint: :touchpad }`. A hint is believed, so a wrong one gives wrong steps.

| Hint | In JavaScript | What it does |
|-|-|-|
| `:wheel(count)` | `{ tag: "wheel", value: 15 }` | The event is a wheel's at once, however small or fast. The count is how far it turned, in 120ths of a notch, from 0 to 120,000. Each full 120 takes a step, and the amounts still give the direction and distance. |
| `:touchpad` | `"touchpad"` | The event is smooth, and never a notch. Momentum, pushes, stalls and the axis are still inferred. |
| `:momentum` | `"momentum"` | The event is momentum, and never a push or a notch. It can complete its swipe's page, but never turns a second one. |

Hint all events of a kind or none of them, since a change of hint ends the gesture, except for momentum after a swipe. If you can't tell the fingers from their momentum, hint both as `:touchpad`. If you throttle events, only add up those with the same kind of hint, and add a wheel's counts too.

## Limits
Some streams can't be told apart without hints, so each is read one way. These are the main cases, and NOTES.md has the rarer ones and the thresholds.

| Limit | The hint that lifts it |
|-|-|
| A swipe that opens exactly like a wheel counts as one, and can turn many pages. | Touchpad |
| A wheel that's spun fast before it's recognized turns only one page. | Wheel |
| In paging mode, one or two notches that cut into a drag may turn nothing, and a rounded wheel can take longer to come back. | Wheel |
| A notch under 30 pixels has to be exact, and is learned again after the touchpad is used. | Wheel. With touchpad, it only has to be exact. |
| A notch that's learned wrongly gives wrong steps until it's learned again. Three gestures in a row of the same merged notches can do that, and so can three slow, equal nudges. | Wheel |
| A wheel's amounts that aren't multiples of one size are smooth, and equal parts of a notch each count as a notch. | Wheel |
| Steps are put off while it's unclear whether they're a wheel's, and can be lost if the gesture ends first. | Wheel for a tiny wheel's, and touchpad for a drag's |
| A second swipe that looks like the first one's tail is missed. | Momentum |
| A swipe may finish the page of a nudge just before it. | Momentum, if the nudge has any |
| A swipe soon after a slow, steady drag can be taken for the rest of that drag, and turn no page. | None |
| A finger that slows for as long as a fade and then speeds up is a new push. | None |
| Events are taken to be merged, never lost, and timed to a few milliseconds. Otherwise a swipe often turns an extra page, as it can in a browser that coarsens its clock for privacy. | Momentum, for its own events but not the fingers'. Wheel, for timing. |

A busy program can *stall*, and get the frames that it missed as one event, after a silence that's longer than the `pause`. A fresh swipe or a click can look the same, so that event only carries the gesture on if all of these hold:
1. The silence was at most a second, and the movement hadn't slowed to a crawl.
2. The event goes roughly the way that the movement did.
3. It's as large as the missed frames would be, and isn't a known wheel's notch.

Any other stall can turn a second page, unless the momentum is hinted, and two stalls in a row often do. In return, an abrupt swipe or a new wheel's click that fits the rule may turn no page of its own.

## What's proved
`stet prove` proves these for every input that they describe. A *notch* here is what `notch_size()` reports, and a wheel's events have no hint and nothing on the other axis. The laws about runs of events don't cover a stall, a tick or an empty event in the run unless they say so. Each heading links to its laws, which give the exact conditions, and proved.stet has those that they share.

**[One swipe, one page](laws/swipes.stet).** In paging mode, take a swipe that begins a gesture, goes one way with no pause, and whose amounts rise and then fall. If it's hinted as a touchpad's, it stays one gesture, and turns exactly one page once it goes `step_size`. So it does with no hints, unless it opens like a wheel or imitates one.

**[One notch, one step](laws/wheels.stet).** While a recognized wheel is in use, each exact notch is one step, at any speed and in any direction. A notch of 30 pixels or more is remembered until another wheel is recognized, and a known wheel's first exact notch after a pause of over a second is a step.

**[Drags](laws/drags.stet).** In scrolling mode, a drag that's labeled smooth has all the steps that its distance earns, whichever wheel is known, from a pause until momentum is labeled or a gap reaches 45 ms. Fingers that tremble by less than 8 pixels never take a gesture past the furthest that they've reached.

**[Reversals and fresh swipes](laws/fresh_starts.stet).** Events that go straight back end the gesture by 8 pixels. One event that goes that far begins a new gesture, which only has steps that its own distance earns, unless it's a wheel's. If a smooth gesture is labeled as momentum at its third event or later, a new push ends it. That's two events in a row, of 8 pixels or more, that are half as large and fast again as the momentum and aren't hinted as part of it.

**[Hints](laws/hints.stet).** A hinted event is labeled as its hint says, unless it's empty or only a tremor, and never changes the notch size. A hinted wheel that's turned one way takes exactly one step for each full 120 of the counts of its events that move, until a gesture goes another way. In paging mode, a run of hinted momentum turns at most one page, and only for a gesture that has none yet.

**[Changing the settings](laws/settings.stet).** A change keeps the gesture and what's known of the wheel, and never makes a drag jump, unless the drag is taken for a wheel. However often the settings change, a gesture that isn't labeled as a wheel's takes at most one step in paging mode.

**[Any stream](laws/any_stream.stet).** A gesture keeps its direction, and its updates add up to its totals, apart from rounding to floats. An event with amounts of up to a million is taken if it's in order and any count is in range, short of a gesture of 8 billion pixels. A refused event changes nothing, and no call panics.

## What's only tested
Whatever those laws leave out is at most tested, and that's most of the guessing. It includes finding your wheel's real notch, reading rounded notches, labeling momentum, surviving a stall, and following curves and diagonals. A swipe that's wrongly split into two gestures can still turn two pages. It's also only tested that bad events and options are refused, that amounts are converted from lines and floats, what `tick`, `finish` and `interpret` return, and that a change of hint ends the gesture.

Noisy swipes are tested on simulated touchpads at 30 to 360 Hz, with unsteady fingers, late timestamps and merged frames. In those tests, none turns an extra page unless it opens like the known wheel, though a noisy swipe very rarely can. A second swipe is now and then missed, more often at 30 Hz or if it starts abruptly, but never in the tests that hint the fingers and the momentum. No recording of real hardware has been tried.
