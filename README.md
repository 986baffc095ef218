# wheelstream

Separates raw scroll events into deliberate gestures. It needs only timestamped amounts, and takes a hint about the device if you have one. It tells a notched wheel from a touchpad, recognizes fading momentum, spots a new push during the fade, and locks onto an axis. Each gesture comes back as both a smooth distance and whole steps, so a slide viewer turns one page for a swipe and not ten.

## Use it
Add it with `stet add DIR input/wheelstream`, where DIR is this folder.

```stet
import input/wheelstream { Event, Interpreter, Options }

fn main() {
  var scroll = Interpreter.new(Options { mode: :paging }), page = 1
  for frame, y in [2.0, 9.0, 31.0, 60.0, 52.0, 44.0, 37.0, 30.0, 24.0, 18.0] {
    page += scroll.push(Event { time: frame * 16ms, y }).steps
  }

  Console.print("page {page}")  // page 2
}
```

`stet run demo/main.stet` plays a longer session. For JavaScript, build it with `stet build --lib js wheelstream.stet -o dist/js`:

```js
import { Interpreter } from "./dist/js/index.js";

const scroll = new Interpreter({ mode: "paging" });
let page = 1;
addEventListener("wheel", event => {
  const unit = event.deltaMode === 0 ? "pixels" : "lines";
  page += scroll.push({ time: event.timeStamp, x: event.deltaX, y: event.deltaY, unit }).steps;
});
```

Pass each event's own timestamp, and not the time at which you handle it. Send both axes in one event, since separate ones can skip pages. If you throttle events, add their amounts together, drop none, and send them more often than the `pause`, or each can turn a page. Amounts are pixels, and right and down are positive. **If your system counts in lines or clicks, such as 1 or 3 for a notch, pass `unit: :lines`.** A line counts as 40 pixels.

| Call | What it does |
|-|-|
| `push(event)` | Returns an Update: the `distance` and `steps` to apply now, the `gesture` so far, and the one that `ended`, if any. It fails for an amount that isn't finite, a wheel's count that's out of range, an event that's older than the movement under way, or a gesture of over 9 billion pixels. |
| `tick(now)` | Returns the gesture if it has ended in silence. Call it from a timer if you want to hear of that before the next event. |
| `finish()` | Ends the gesture now, drops what's left of a hinted wheel's counts, and lets time start again. The wheel stays known. |
| `change_settings(mode, step_size)` | Sets both from the next event on. The wheel stays known. |
| `gesture()`, `notch_size()` | The gesture under way, and the recognized wheel's notch in pixels. |
| `interpret(events, options)` | Splits a whole recording into gestures. |

| Option | Default | Meaning |
|-|-|-|
| `mode` | `:scrolling` | Smooth movement steps once for each `step_size`, or with `:paging`, once for each gesture. A wheel steps once for each notch in both. |
| `step_size` | `40.0` | The pixels in a step. |
| `pause` | `200ms` | The silence that ends a gesture. |

A Gesture has a `direction`, a `source` (`wheel`, `smooth` or still `unknown`), a `cause` (`pause`, `push`, `reversal`, `turn` or `new_device`), its `start` and `end`, its signed `distance` and `steps`, `is_momentum`, and the `momentum_distance` that's part of its distance. NOTES.md has the thresholds.

## Changing the settings
If your mode or step size depends on the zoom or the layout, change them between any two events:

```stet
var scroll = Interpreter.new()
_ = scroll.push(Event { time: 0ms, y: 10.0 })
_ = scroll.push(Event { time: 16ms, y: 20.0 })
scroll.change_settings(:scrolling, 10.0)
Console.print("{scroll.push(Event { time: 32ms, y: 35.0 }).steps}")  // 3, for just these 35 pixels
```

In JavaScript that's `scroll.changeSettings("scrolling", 10)`.

- The gesture under way goes on, with its labels and totals. Only the distance that it goes after the change earns smooth steps, so a drag never jumps.
- So don't change the step size on every frame, as in an animated zoom. Each change drops the part of a step that has built up, and a drag may take none.
- A swipe that has turned its page doesn't turn another. One that has only scrolled can still turn one.
- A wheel that's known or partly recognized stays so, and loses no notches or counts. The pause stays as it was set.
- A bad step size fails with `:step_size`, as it does at the start, and changes nothing. Nor do the settings that are already in force, so you can pass them on every layout.

## Hints
If your system says what sent an event, pass that on as its `hint`, live or in a recording. It's believed.

```stet
scroll.push(Event { time, y: 15.0, hint: :wheel(15) })  // An eighth of a notch.
scroll.push(Event { time, y: 55.0, hint: :touchpad })
scroll.push(Event { time, y: 30.0, hint: :momentum })
```

In JavaScript those are `hint: { tag: "wheel", value: 15 }`, `hint: "touchpad"` and `hint: "momentum"`.

| Hint | What it does |
|-|-|
| `:wheel(count)` | The event is a wheel's at once, however small or fast. The count is how far it turned, in 120ths of a notch, from 0 to 120,000. Any other fails with `:bad_count`. The amounts still give the direction and distance. In both modes, each full 120 takes a step. What's left is kept until a gesture begins in another direction, or you call `finish`. |
| `:touchpad` | The event is smooth, and never a notch. Momentum, pushes, stalls and the axis are still inferred. |
| `:momentum` | The event is smooth and is momentum, and never a push or a notch. It carries on any gesture but a wheel's, even after a stall, and can complete its page. Reversals, turns and pauses still end the gesture. One that it begins scrolls, but never turns a page. |

Any other change of hint, or to or from none, ends the gesture. No hinted event changes `notch_size()`. If you throttle events, only add up those with the same kind of hint, and add a wheel's counts too.

## Limits
Some streams can't be told apart without hints, so each is read one way:

| Limit | The hint that lifts it |
|-|-|
| Amounts are pixels unless an event says lines. | Wheel, for its steps but not its distance |
| A swipe that opens exactly like a wheel counts as one. | Touchpad |
| In paging mode, one or two notches that cut into a drag may turn nothing. | Wheel |
| A notch under 30 pixels has to be exact, and is learned again after the touchpad is used. | Wheel. With touchpad, it only has to be exact. |
| A wheel that cuts into a drag or a fast tail is back at its third equal notch, so a rounded one can take longer. If its notches are under 45 ms apart, it may turn nothing until it pauses. | Wheel |
| A notch that's learned wrongly gives wrong steps until it's learned again. Three gestures in a row of the same merged notches can do that, and so can three slow, equal nudges. | Wheel |
| A second swipe that looks like the first one's tail is missed. | Momentum |
| A swipe soon after a slow, steady drag can be taken for the rest of that drag, and turn no page. | None |
| Events are taken to be merged, never lost, and timed to a few milliseconds. | Momentum, for its own events but not the fingers'. Wheel, for timing. |
| A swipe may finish the page of a nudge just before it. | Momentum, if the nudge has any |
| A finger that slows for as long as a fade and then speeds up is a new push. | None |
| A wheel's amounts that aren't multiples of one size are smooth, and equal parts of a notch each count as a notch. | Wheel |

A busy program can *stall*, and get the frames that it missed as one event, after a silence that's longer than the `pause`. A fresh swipe or a new wheel's click can look the same, so one rule decides. The event carries the gesture on if all of these hold, leaving out a slip of under 8 pixels before the silence:
- The silence is at most a second, and the movement hadn't slowed to a crawl, which is under 100 pixels a second at the default step size.
- It goes in the same direction, or on both axes and within 63 degrees.
- It has kept about a quarter of the speed, and is neither a known wheel's notch nor a leap out of a fade. The first event after a pause has no known speed, so if that was a step or 40 pixels, half as large again will do. With no hint, double is two clicks instead.

So a stall outside that rule can turn a second page, unless the momentum is hinted. A swipe that starts abruptly inside it may turn no page of its own, and nor may a click of a wheel that isn't recognized yet, unless that's hinted. A swipe that starts from rest is too small for it, except after a slow drag.

Hints have two limits of their own:
- A wrong hint gives wrong steps.
- Hint all events of a kind or none of them, since a change of hint ends the gesture. If you hint a touchpad's fingers and can't tell them from its momentum, hint both as `:touchpad`.

Steps that are put off can be lost in two ways. The wheel hint lifts the first, and the touchpad hint the second:
- A wheel with a notch under 10 pixels may start with merged notches. Their steps wait for its third single notch, and may be lost if it pauses or changes direction first.
- Once momentum has been labeled or a gap has reached 45 ms, an event that may be a known wheel's takes no more steps than it has notches. The rest are lost if the gesture ends or the settings change there. A drag that hits the notch exactly three times in a row counts as the wheel even sooner.

## What's proved
The laws are in proved.stet. These terms and conditions go for all of them:
- An event's direction is that of its larger amount, and amounts are read to a millionth of a pixel.
- A *pause* is any silence that's longer than the `pause` option, so a law that says "no pause" doesn't cover a stall. A *rest* is a pause of over a second.
- A law about a run of events is for settings that stay the same, and for no other events or ticks between them, unless it says otherwise. That rules out even the empty events that some systems send as fingers land and lift.
- The steps that a distance *earns* are one for each `step_size` of the gesture's reported distance, counted from the latest change of settings.

**One swipe, one page**

A *clean swipe* goes one way with no pause, and its amounts rise and then fall. It's counted from the event that begins its gesture. That a swipe does begin one is proved only for the reversals and pushes further down.
- A gesture that isn't labeled as a wheel's never takes more than one step in paging mode, however often the settings change. A swipe that's split into two gestures can still turn two pages.
- In paging mode, a clean swipe with no hints stays one gesture, unless it gets labeled as a wheel's. It turns exactly one page if it goes `step_size`, and none otherwise, at any rate and from any starting size.
- If its first event isn't labeled as a wheel's, no later one is, unless it imitates a wheel in one of these ways:
  - It repeats an amount while it's still labeled unknown, or while it has kept to a first amount of 30 pixels or more.
  - It repeats an amount in a run of a known wheel's whole notches. The run has to follow straight on from such an opening, or begin with a jump of over 3 pixels onto the notch, or begin after a gap of 45 ms or more.
  - It completes the three sightings of a wheel that was already suspected when it began, and has sent nothing that this wheel wouldn't.
  - It sends the third single notch of a known wheel under 10 pixels, after nothing but whole notches that are 45 ms or more apart.
- A clean swipe that starts with at most 25 pixels, and goes on in under 45 ms, can only imitate a known wheel.
- Take the first two events after a rest, with no hints, going the same way, under 45 ms apart and with no pause. If the first is at most 25 pixels and isn't labeled as a wheel's, the second is smooth. If the first is at most 9 pixels and the second is at least double, the second isn't a wheel's even if the first was.

**One notch, one step,** for events with no hint and nothing on the other axis

A *notch* here is what `notch_size()` reports. That this is your wheel's real notch is only tested. A wheel is *in use* if the latest movement with no hint was labeled as its own.
- While a wheel is in use, an event of exactly one notch is exactly one step, at any speed and in any direction.
- If its notch is 10 pixels or more, an exact multiple is that many steps, unless the multiple has just been learned as the new notch. If only exact multiples follow a single notch, that takes the same one after three pauses, with no other between. A hinted event counts as a pause.
- If its notch is under 10 pixels, take a turn of the wheel after a pause, in exact whole notches that go one way, at least 45 ms apart and with no pause. The wheel stays known, never takes more steps than notches, and has taken exactly as many from its third single notch on. That's unless another wheel was already suspected, or three merged events get one recognized first.
- No event makes the interpreter forget a notch of 30 pixels or more, unless another wheel is recognized. After a rest, a known wheel's first exact notch is one step.
- A known wheel that cuts into a smooth gesture never takes more steps than notches, and has taken exactly as many by its third. That's for exact single notches that go one way along the gesture's axis, at least 45 ms apart and with no pause, if no wheel was suspected already.

**Drags**
- In scrolling mode, every event that's labeled smooth leaves its gesture with all the steps that its distance earns, at any step size and whichever wheel is known. That holds from a pause until momentum is labeled or a gap reaches 45 ms, and empty events may come between. It doesn't start again at a stall that the gesture carries on over.
- Trembling fingers never creep. From any event that begins a gesture or moves it on, its distance is exactly the furthest that the events have reached along its axis, whatever they do on the other. That holds until it ends, or they go 8 pixels back from there. Empty events and stalls may come between.

**Reversals and fresh swipes**
- An event that goes 8 pixels the other way begins a new gesture, with that event's distance and at most 8 pixels of slip before it.
- So does a run of smaller ones with no pause, by the time that they add up to 8 pixels. The new gesture has all of their distance if it's labeled smooth. If the last of them changes the hint, it's only proved to end the old gesture.
- After either, the new gesture has no step that its own distance doesn't earn, and has its first if that's earned. The exceptions are a wheel's gesture, and that hinted momentum turns no page.
- A push ends a smooth gesture that has *slowed*, at its third event or later, in one of two ways. A fresh swipe after a drag that did neither isn't covered, and can be missed.
  - An event was labeled as momentum.
  - The fingers landed: after a gap of at least 30 ms and twice the gap before, an event had at most a third of the size and a quarter of the speed of the one before.

  A *push* is two events in a row, of 8 pixels or more, that are half as large and fast again as that landing, or as that momentum event and the one before it. The second can't be hinted momentum. Any movement may come between the slowing and the push, unless it's backward.

**Hints**
- A hinted event that moves is labeled as its hint says, unless it's a tremor of under 6 pixels that begins no gesture. A wheel's is always in a gesture of its own direction, however small it is.
- No hinted event changes the notch size, and a gesture that hinted momentum begins is never a push.
- In scrolling mode, a touchpad's or momentum's event leaves its gesture with all the steps that its distance earns.
- After each of its events, a hinted wheel that's turned one way has taken exactly one step for each full 120 of its counts, whatever its amounts and timing. Any ticks, changes of settings and other devices' events may come between, until a gesture goes another way. After that, or after `finish`, nothing is left of its counts. An event with no movement adds none.
- In paging mode, a clean swipe that's hinted as a touchpad's stays one gesture, even if it imitates a wheel. It turns exactly one page if it goes `step_size`, and none otherwise.
- In paging mode, any run of hinted momentum turns at most one page, whatever its amounts and timing. That's the page of the gesture that was under way, if it has none yet and isn't a wheel's. Any ticks, empty events, changes of settings and hinted wheel events may come between.
- Hinted momentum that goes the gesture's way carries it on at any size, unless that's a wheel's or `tick` would have ended it. It completes that gesture's page at `step_size`, unless hinted momentum began the gesture.

**Changing the settings**
- A change is refused just when a new interpreter's step size would be, with the same error. One that's refused, or is to the settings in force, changes nothing.
- A change leaves alone the gesture's labels and totals, the notch size, any suspicion of a wheel, a hinted wheel's counts, the pause, and the time of the latest movement. It never makes `tick` end a gesture sooner.
- A change never makes a drag jump, unless the drag is taken for a wheel. Over any events and gestures after it, the steps that aren't a wheel's are never worth more than those events have sent.
- The gesture under way takes no step that its distance since the change doesn't earn, unless it gets labeled as a wheel's. Until then, whatever events come:
  - In scrolling mode, each event that moves leaves it with all of those steps, unless the event is labeled unknown or may be a known wheel's.
  - In paging mode, it turns its page at the first of them, unless it has had its page, the event may be the start of a push, or hinted momentum both began the gesture and sent the event.
- Later gestures are counted from their start. If a change came during the tremor or slip that led up to one, it's only proved that at most 8 pixels are left out.

**Any stream**
- A gesture keeps its direction, and its updates' steps and distances go that way and add up to its totals, apart from rounding to floats. Its momentum distance has the same sign, and is the sum of the updates labeled as momentum. `push` reports it as ended just as it was last seen.
- An event is taken if its amounts are at most a million, any count is in range, it's no older than the one before, and the gesture is under 8 billion pixels long.
- A refused event changes nothing, and no call panics.

## What's only tested
NOTES.md lists the cases that are known to go wrong.

These are only tested: a drag's distance after a long drift backward, recognizing a new wheel or a multiple as the new notch, whether exact or rounded, what counts as a rounded notch, coming back with merged or rounded notches, labeling momentum, pushes under 8 pixels, surviving a stall, curves, reversals along a diagonal, dropping a tremor, what `tick`, `finish` and `interpret` return, that the wheel stays known through `tick` and `finish`, which step sizes are refused, converting amounts from lines and to and from floats, and that `push` and `interpret` refuse a bad event. For hints, so are that a change of hint ends the gesture and is read as a pause, the next gesture's cause, when momentum reverses or turns, and what's inferred from a touchpad's events beyond the laws above. That adding hints changed no answer for a program that gives none was checked once, at the time, on 31 million random events.

For changes of settings, it's only tested that notches from before one get their steps when the wheel is recognized, that a stall at one turns no second page, and that the part of a tremor or slip after one earns its steps. That adding them changed no answer for a program that makes none was checked once, at the time, on 20 million random events.

Noisy swipes are only tested too. The tests simulate touchpads at 30 to 360 Hz, with fades of up to 2 s, unsteady fingers, abrupt starts, late timestamps, up to 40% of frames merged, and a known wheel of every notch from 10 to 99 pixels. None turns an extra page, leaving out those whose first event is one that the wheel could have sent. At 60 Hz and up, no second swipe from rest is missed if its start is delivered, and 2 of 2,000 usual ones are if it may be merged away. With the fingers and the momentum hinted, no second swipe is missed even at 30 Hz, and no swipe turns an extra page when up to 1.5 s of its momentum is lost.

Without hints, noise does sometimes win. These sessions went wrong in one longer run, of 30,000 for each cell:

| Touchpad | One swipe | A second swipe | The same, with its start delivered |
|-|-:|-:|-:|
| 60 to 144 Hz | 0 | 53 | 2 |
| 30 Hz | 0 | 516 | 457 |
| 240 to 360 Hz | 1 | 2 | 1 |
| Fades of 0.5 to 2 s | 0 | 168 | 0 |
| Starts at up to half speed | 1 | 161 | 61 |
| Starts at up to full speed | 3 | 654 | 576 |

Stalls and coarse clocks are worse. Of these, the tests only draw one stall that merges frames, without noise, though at any angle and with a bend, a slip or a merged start. This share of noisy swipes turned an extra page in a trial simulation at 60 to 144 Hz, of 10,000 for each figure. A range is from none to 40% of the other frames merged.

| Stall | As the page turns | As the fingers lift | Later in the fade |
|-|-:|-:|-:|
| Merges frames for 0.2 to 0.9 s | under 0.1% | under 0.1% | under 0.1% |
| The same, at any angle and bending by up to 60 degrees | under 0.1% | under 0.1% | under 0.1% |
| Loses frames for under 0.2 s | 4% | 2 to 13% | 1 to 12% |
| Loses frames for 0.2 to 0.9 s | 53 to 90% | 87 to 89% | 31 to 42% |

A stall that merges frames turned one in 0.5% of swipes if it came just after a slip of up to 4 pixels, and in 0.5 to 1.6% straight after a first event that covered 30 to 150 ms. Two such stalls in a row, as the page turned, did in 33 to 36%. With no stall, in an earlier trial, so did 8% if the clock only ticked every 16.7 ms, and 44% if every 100 ms, as a browser's may for privacy. No recording of real hardware has been tried.
