# wheelstream

Separates raw scroll events into deliberate gestures. It needs only timestamped amounts, and takes a hint about the device if you have one. It tells a notched wheel from a touchpad, recognizes fading momentum, spots a new push during the fade, and locks onto an axis. Each gesture comes back as both a smooth distance and whole steps, so a slide viewer turns one page for a swipe and not ten.

## Use it
Add it with `stet add DIR input/wheelstream`, where DIR is this folder.

```stet
import input/wheelstream { Event, Interpreter, Options }

fn main() {
  var scroll = Interpreter.new(Options { mode: :paging }), page = 1
  for frame, y in [2.0, 9.0, 31.0, 60.0, 52.0, 44.0, 37.0, 30.0, 24.0, 18.0] {
    page += scroll.push(Event { time: frame * 16ms, y }).steps
  }

  Console.print("page {page}")  // page 2
}
```

`stet run demo/main.stet` plays a longer session. For JavaScript, build it with `stet build --lib js wheelstream.stet -o dist/js`:

```js
import { Interpreter } from "./dist/js/index.js";

const scroll = new Interpreter({ mode: "paging" });
let page = 1;
addEventListener("wheel", event => {
  const unit = event.deltaMode === 0 ? "pixels" : "lines";
  page += scroll.push({ time: event.timeStamp, x: event.deltaX, y: event.deltaY, unit }).steps;
});
```

Pass each event's own timestamp, and not the time at which you handle it. If you throttle events, add their amounts together, and drop none. Amounts are pixels, and right and down are positive. **If your system counts in lines or clicks, such as 1 or 3 for a notch, pass `unit: :lines`.** A line counts as 40 pixels.

| Call | What it does |
|-|-|
| `push(event)` | Returns an Update: the `distance` and `steps` to apply now, the `gesture` so far, and the one that `ended`, if any. It fails for an amount that isn't finite, a wheel's count that's out of range, an event that's older than the movement under way, or a gesture of over 9 billion pixels. |
| `tick(now)` | Returns the gesture if it has ended in silence. Call it from a timer if you want to hear of that before the next event. |
| `finish()` | Ends the gesture now, drops what's left of a hinted wheel's counts, and lets time start again. The wheel stays known. |
| `change_settings(mode, step_size)` | Sets both from the next event on. The wheel stays known. |
| `gesture()`, `notch_size()` | The gesture under way, and the recognized wheel's notch in pixels. |
| `interpret(events, options)` | Splits a whole recording into gestures. |

| Option | Default | Meaning |
|-|-|-|
| `mode` | `:scrolling` | Smooth movement steps once for each `step_size`, or with `:paging`, once for each gesture. A wheel steps once for each notch in both. |
| `step_size` | `40.0` | The pixels in a step. |
| `pause` | `200ms` | The silence that ends a gesture. |

A Gesture has a `direction`, a `source` (`wheel`, `smooth` or still `unknown`), a `cause` (`pause`, `push`, `reversal`, `turn` or `new_device`), its `start` and `end`, its signed `distance` and `steps`, `is_momentum`, and the `momentum_distance` that's part of its distance. NOTES.md has the thresholds.

## Changing the settings
If your mode or step size depends on the zoom or the layout, change them between any two events:

```stet
var scroll = Interpreter.new()
_ = scroll.push(Event { time: 0ms, y: 10.0 })
_ = scroll.push(Event { time: 16ms, y: 20.0 })
scroll.change_settings(:scrolling, 10.0)
Console.print("{scroll.push(Event { time: 32ms, y: 35.0 }).steps}")  // 3, for just these 35 pixels
```

In JavaScript that's `scroll.changeSettings("scrolling", 10)`.

- The gesture under way goes on, with its labels and totals. Only the distance that it goes after the change earns smooth steps, so a drag never jumps.
- A swipe that has turned its page doesn't turn another. One that has only scrolled can still turn one.
- A wheel that's known or partly recognized stays so, and loses no notches or counts. The pause stays as it was set.
- A bad step size fails with `:step_size`, as it does at the start, and changes nothing. Nor do the settings that are already in force, so you can pass them on every layout.

## Hints
If your system says what sent an event, pass that on as its `hint`, live or in a recording. It's believed.

```stet
scroll.push(Event { time, y: 15.0, hint: :wheel(15) })  // An eighth of a notch.
scroll.push(Event { time, y: 55.0, hint: :touchpad })
scroll.push(Event { time, y: 30.0, hint: :momentum })
```

In JavaScript those are `hint: { tag: "wheel", value: 15 }`, `hint: "touchpad"` and `hint: "momentum"`.

| Hint | What it does |
|-|-|
| `:wheel(count)` | The event is a wheel's at once, however small or fast. The count is how far it turned, in 120ths of a notch, from 0 to 120,000. Any other fails with `:bad_count`. The amounts still give the direction and distance. In both modes, each full 120 takes a step. What's left is kept until a gesture begins in another direction, or you call `finish`. |
| `:touchpad` | The event is smooth, and never a notch. Momentum, pushes, stalls and the axis are still inferred. |
| `:momentum` | The event is smooth and is momentum, and never a push or a notch. It carries on any gesture but a wheel's, even after a stall, and can complete its page. Reversals, turns and pauses still end the gesture. One that it begins scrolls, but never turns a page. |

Any other change of hint, or to or from none, ends the gesture. No hinted event changes `notch_size()`. If you throttle events, only add up those with the same kind of hint, and add a wheel's counts too.

## Limits
Some streams can't be told apart without hints, so each is read one way:

| Limit | The hint that lifts it |
|-|-|
| Amounts are pixels unless an event says lines. | Wheel, for its steps but not its distance |
| A swipe that opens exactly like a wheel counts as one. | Touchpad |
| In paging mode, one or two notches that cut into a drag may turn nothing. | Wheel |
| A notch under 30 pixels has to be exact, and is learned again after the touchpad is used. | Wheel. With touchpad, it only has to be exact. |
| A second swipe that looks like the first one's tail is missed. | Momentum |
| Events are taken to be merged, never lost, and timed to a few milliseconds. | Momentum, for its own events but not the fingers'. Wheel, for timing. |
| A swipe may finish the page of a nudge just before it. | Momentum, if the nudge has any |
| A finger that slows for as long as a fade and then speeds up is a new push. | None |
| A wheel's amounts that aren't multiples of one size are smooth, and equal parts of a notch each count as a notch. | Wheel |

Hints have two limits of their own:
- A wrong hint gives wrong steps.
- Hint all events of a kind or none of them, since a change of hint ends the gesture. If you hint a touchpad's fingers and can't tell them from its momentum, hint both as `:touchpad`.

Steps that are put off can be lost in two ways. The wheel hint lifts the first, and the touchpad hint the second:
- A wheel with a notch under 10 pixels may start with merged notches. Their steps wait for its third single notch, and may be lost if it pauses or changes direction first.
- Once momentum has been labeled or a gap has reached 45 ms, an event that may be a known wheel's takes no more steps than it has notches. The rest are lost if the gesture ends or the settings change there. A drag that hits the notch exactly three times in a row counts as the wheel even sooner.

## What's proved
The laws are in proved.stet. In them, an event's direction is that of its larger amount, and amounts are read to a millionth of a pixel. A law about several events is for settings that stay the same through them, unless it says otherwise. After a change, the distance that earns smooth steps is the distance since then.

**One swipe, one page**
- A gesture that isn't labeled as a wheel's never takes more than one step in paging mode, however often the settings change.
- In paging mode, a swipe with no hints whose amounts rise and then fall, in one direction and with no pause or empty event, stays one gesture. It turns exactly one page if it goes `step_size`, and none otherwise. That holds at any rate, from any starting size and whatever came before its gesture, unless it gets labeled as a wheel.
- If its first event isn't labeled so, no later one is, unless the swipe imitates a wheel. That takes one of these:
  - repeating an amount while it's still labeled unknown, or has kept to a first amount of 30 pixels or more
  - repeating an amount while it keeps to whole notches of a known wheel, straight on from that opening, or after jumping to the notch by over 3 pixels, or coming to a multiple 45 ms or more after the event before
  - sending an amount that was already suspected of being a wheel's when the swipe began, for what the package counts as the third time, with nothing between that the wheel wouldn't send
  - sending the third single notch of a known wheel under 10 pixels, after nothing but its whole notches, 45 ms or more apart.

  Anywhere else it may repeat any amount, even a known notch, or go on in whole notches after a suspected wheel. A gesture that starts with at most 25 pixels and goes on in under 45 ms can only imitate a known wheel.
- If movement with no hints starts from rest with at most 25 pixels that aren't labeled as a wheel's, even too few to begin a gesture, and goes on the same way in under 45 ms, that second event is smooth. If it starts with at most 9 pixels and at least doubles, the second isn't a wheel's even if the first was.

**One notch, one step,** for events with no hint
- While a recognized wheel is the device in use, an event of exactly one notch is exactly one step, at any speed and in any direction.
- For notches of 10 pixels or more, an exact multiple is as many steps, unless it has just been learned as the new notch size. After a single notch, that can't happen until one multiple has followed three pauses with no other amount between. Hinted events count as a pause.
- After a pause, a wheel in use whose notch is under 10 pixels stays known through exact whole notches that go one way, at least 45 ms apart and with no pause between them. It never takes more steps than notches, and has taken exactly as many from its third single notch on. That's if no other wheel was suspected, and unless one is recognized first, which takes three merged events.
- A notch of 30 pixels or more is remembered until another wheel is recognized. After a rest of over a second and over the pause, a remembered wheel's first exact notch is one step.
- If that wheel cuts into a smooth gesture in which no wheel is suspected, it never takes more steps than notches, and has taken exactly as many by its third. That's for exact single notches that go one way along the gesture's axis, at least 45 ms apart and with no pause between them.

**Drags**
- In scrolling mode, from a pause until momentum is labeled or a gap reaches 45 ms, every event labeled smooth leaves its gesture with all the steps that its distance earns, at any step size and whichever wheel is known. A stall that the gesture carries on over isn't a pause.

**Reversals and fresh swipes**
- An event that goes 8 pixels the other way begins a new gesture, with that event's distance and at most 8 pixels of slip before it. So do smaller ones by the time that they add up to 8 pixels with no pause, and the new gesture has all of their distance if it's labeled smooth. Unless it's a wheel's, it has no step that this distance doesn't earn, and has its first if that's earned, except that hinted momentum turns no page. If the last of the smaller ones changes the hint, it's only proved to end the gesture.
- Once a smooth gesture has been labeled as momentum, or its fingers have landed again, from its third event on, a push ends it, whatever comes between that isn't backward, unless its second event is hinted momentum. A push is two events in a row of 8 pixels or more that are half as large and fast again as that landing, or as that momentum event and the one before it. Here a landing is an event of at most a third the size and a quarter the speed of the one before, after a gap of at least 30 ms and twice that one's.

**Hints**
- A hinted event that moves is labeled as its hint says, unless it's a tremor of under 6 pixels that begins no gesture. A wheel's is always in a gesture of its own direction, however small it is. No hinted event changes the notch size. In scrolling mode, a touchpad's or momentum's leaves its gesture with all the steps that its distance earns. A gesture that hinted momentum begins is never a push.
- After each of its events, a hinted wheel that's turned one way has taken exactly one step for each full 120 of its counts, whatever its amounts and timing. Any ticks, changes of settings and other devices' events may come between, until a gesture goes another way. After that, or after `finish`, nothing is left of its counts. An event with no movement adds none.
- In paging mode, a swipe that's hinted as a touchpad's, whose amounts rise and then fall in one direction with no pause or empty event, stays one gesture. It turns exactly one page if it goes `step_size`, and none otherwise, even if it imitates a wheel.
- In paging mode, any run of hinted momentum turns at most one page, whatever its amounts and timing. That's the page of the gesture that was under way, if it has none yet and isn't a wheel's. Any ticks, changes of settings and hinted wheel events may come between.
- Hinted momentum that goes the gesture's way carries it on at any size, unless that's a wheel's or `tick` would have ended it. It completes that gesture's page at `step_size`, unless hinted momentum began the gesture.

**Changing the settings**
- A change is refused just when a new interpreter's step size would be, with the same error. One that's refused, or is to the settings in force, changes nothing.
- A change leaves alone the gesture's labels and totals, the notch size, any suspicion of a wheel, a hinted wheel's counts, the pause, and the time of the latest movement. It never makes `tick` end a gesture sooner.
- From a change on, the steps that aren't a wheel's, at a step size each, never come to more than the events since have sent. That's over any number of gestures, so no tremor or slip from before it makes a jump.
- Until it's labeled as a wheel's, the gesture under way takes no step that its distance since the change doesn't earn. In scrolling mode, each event that moves leaves it with all of those, unless it's labeled unknown or may be a known wheel's. In paging mode it turns its page at the first, unless it has had its page, the event may be the start of a push, or it's hinted momentum in a gesture that such momentum began.
- Later gestures are counted from their start. If a change came during a tremor or a slip, it's only proved that they leave out at most 8 pixels.

**Any stream**
- A gesture keeps its direction, and its updates' steps and distances go that way and add up to its totals, apart from rounding to floats. Its momentum distance has the same sign, and is the sum of the updates labeled as momentum. `push` reports it as ended just as it was last seen.
- An event is taken if its amounts are at most a million, any count is in range, it's no older than the one before, and the gesture is under 8 billion pixels long.
- A refused event changes nothing, and no call panics.

## What's only tested
Recognizing a new wheel or a multiple as the new notch, what counts as a rounded notch, coming back with merged or rounded notches, labeling momentum, pushes under 8 pixels, surviving a stall, curves, reversals along a diagonal, dropping a tremor, what `tick`, `finish` and `interpret` return, converting amounts from lines and to and from floats, and that `push` and `interpret` refuse a bad event. For hints, so are that a change of hint ends the gesture and is read as a pause, the next gesture's cause, when momentum reverses or turns, and what's inferred from a touchpad's events beyond the laws above. That hints changed no answer for a program that gives none was checked once, against the version before them, on 31 million random events.

For changes of settings, it's only tested that notches from before one get their steps when the wheel is recognized, that a stall at one turns no second page, and that the part of a tremor or slip after one earns its steps. That a program that makes none gets every answer as before was checked once, against the version before them, on 20 million random events.

So are noisy swipes. The tests simulate touchpads at 30 to 360 Hz, with fades of up to 2 s, unsteady fingers, abrupt starts, late timestamps, up to 40% of frames merged, and a known wheel of every notch from 10 to 99 pixels. None turns an extra page, leaving out those whose first event is one that the wheel could have sent. At 60 Hz and up, no second swipe from rest is missed if its start is delivered, and 2 of 2,000 usual ones are if it may be merged away. With the fingers and the momentum hinted, no second swipe is missed even at 30 Hz, and no swipe turns an extra page when up to 1.5 s of its momentum is lost.

Without hints, noise does sometimes win. These sessions went wrong in one longer run, of 30,000 for each cell:

| Touchpad | One swipe | A second swipe | The same, with its start delivered |
|-|-:|-:|-:|
| 60 to 144 Hz | 0 | 53 | 2 |
| 30 Hz | 0 | 515 | 456 |
| 240 to 360 Hz | 1 | 2 | 1 |
| Fades of 0.5 to 2 s | 0 | 168 | 0 |
| Starts at up to half speed | 1 | 161 | 61 |
| Starts at up to full speed | 3 | 654 | 576 |

Stalls and coarse clocks are worse. Of these, the tests only draw stalls that merge frames, without noise. This share of swipes turned an extra page in a trial simulation at 60 to 144 Hz, of 4,000 for each figure. A range is from none to 40% of the other frames merged.

| Stall | As the fingers lift | Later in the fade |
|-|-:|-:|
| Merges frames for up to 0.9 s | under 0.1% | under 0.2% |
| Loses frames for under 0.2 s | 0.4 to 8% | 0 to 4% |
| Loses frames for 0.2 to 0.9 s | 82 to 85% | 21 to 28% |

With no stall, so did 8% if the clock only ticked every 16.7 ms, and 44% if every 100 ms, as a browser's may for privacy. No recording of real hardware has been tried.
