# Notes

## Open questions
- **Should a notch that's rounded both ways in turn be recognized sooner?** Single clicks of 38 39 38 39 39 38 39 are only recognized at the seventh, since the pair of 39s starts the count again. The first six are each under a step, so they turn nothing. The drawn test in tests/zooms.tests asks for a step from the sixth, so `stet test --for` can fail on it. It stays as built for now.

## Rules that must always hold
"The limits" are those in README.md and those that are marked below. The events can't settle them, so the owner has.

1. In paging mode, one swipe and its steadily fading tail never turn more than one page, even through a stall, within the limits. Hinted momentum never turns a second page for my swipe, whatever its amounts and timing, and whichever of its events are lost.
2. Once my wheel is recognized, each notch is exactly one step, however it's rounded, within the limits. A hinted wheel turned one way takes exactly one step for each full notch of its counts, whatever its amounts and timing.
3. Having used a wheel doesn't make my drags scroll short, within the limits.
4. When I clearly reverse, a new gesture starts, and nothing left over from the old direction counts for it or against it.
5. A fresh swipe counts, even while the last one is still fading, within the limits.
6. A gesture keeps to one axis and one direction, and its updates add up to its totals.
7. An event that is refused changes nothing, and no event crashes my program.
8. A change of settings never makes the interpreter forget my wheel, and never makes a drag jump: its distance from before the change earns no smooth step after it.
9. Trembling fingers never creep: going back and forth by less than a clear reversal never takes a gesture past the furthest that they've reached, whatever they do on the other axis.

## Other rules that a user would notice
In the examples, amounts are vertical pixels with no hint, 16 ms apart, in paging mode with the default options, unless they say otherwise.

### Gestures
- Amounts are read to a millionth of a pixel, so less than half of that is no movement. An event with no movement only acts as a `tick`, whatever its hint, but is still refused if it's out of order or its count is out of range.
- A gesture begins once the movement adds up to 3 pixels, or at a hinted wheel's first event. Less than that between two pauses is a tremor, and is dropped. So is a tremor the other way before the gesture.
- A gesture's leftover fraction of a smooth step is discarded however it ends.
- A reversal is clear at 8 pixels, or at one notch. A smaller slip moves nothing, and is made up before the gesture moves on.
- Going back along a diagonal is a reversal too, once it has gone 8 pixels back on the gesture's axis. It's a curve if the gesture had already gone 8 pixels to that side. Movement that's over twice as far sideways as back only reverses a gesture that had gone 8 pixels to the other side.
- Once a gesture has curved to go mostly sideways, its drift backward adds nothing toward a reversal. **Limit:** only 8 pixels of that drift are made up, so a drag that then goes forward isn't left dead.
- The axis is the larger amount's, and a tie is vertical. It's locked after 16 pixels or a step. After that, only a push, a notch, or a swipe across the momentum changes it, and each begins a new gesture. **Limit:** a wobble can set it against the swipe, so an (x, y) of (0, 3), and then (-18, 10), (-36, 20) and so on, turns a page down.

### Recognizing a wheel
The rules on wheels, here and in the next section, are for events with no hint.
- A wheel is recognized at its third equal amount, or its second repeat among multiples of one, with nothing on the other axis. A stream of 1s or 2s is a creeping finger, and never a wheel.
- Until then, notches under 30 pixels have to be 45 ms apart, and those under 90 pixels 25 ms apart. **Limit:** one gap that's shorter can keep the wheel from being recognized until it pauses. Two notches of 53 that are 20 ms apart, and then thirty at 100 ms, turn one page.
- While the source is unknown, an event takes at most one step. The event that gets a wheel recognized also takes the steps that its gesture's earlier notches missed, even those from before a change of settings.
- A notch of 30 pixels or more may be off by a pixel. Merged ones may be off by a pixel each, but by at most 4 in the first two events after a pause. In the first, they have to be exact if the notch is a multiple of 10 pixels.
- After a pause, multiples of a known notch under 10 pixels count at once only if two single notches opened the gesture. Otherwise they're labeled unknown, and the wheel stays known, for as long as the events are exact whole notches, one way and at least 45 ms apart. The third single notch makes up the steps that were put off. **Limit:** they may be lost if a pause or a change of direction comes first.
- A new notch size is learned as the first was. If it's a multiple of an old one of 10 pixels or more, that takes three gestures. From 30 pixels, their amounts may differ by a pixel, and the latest becomes the notch. It can take five if only some of them pass for a multiple.
- **Limit:** a larger notch is never learned if merged notches or another device keep starting that count again. After a wheel of 40, a notch of 120 goes on taking three steps through gestures of 120 120 240 120, or through pairs of clicks between swipes.
- **Limit:** a rounded new notch may not be learned if one of its two sizes is within a pixel of the old notch, as with 54½ after 53, so its turns can lose steps.
- **Limit:** a notch that's learned too small multiplies the real wheel's steps. If a slow nudge of 10 10 10 replaces a wheel of 120, its next two clicks turn 12 pages each.
- **Limit:** a swipe opens like a wheel if it starts with three equal amounts, or with whole notches of the known wheel. It takes a step for each notch while its amounts stay near whole notches, and can take one more for the rest. This also covers a second swipe that leaps from a fade to within a pixel of the known notch, as 11 52 107 can after a notch of 53.

### Going back to a known wheel
- A remembered wheel is back at its first notch after a pause, in a new direction, or if that's three times the size of the fade's latest event and half as fast again. **Limit:** it needs both, so when a fade is down to 8 pixels a frame, a notch of 100 turns a page 100 ms later, but not 150 ms later.
- In the middle of other movement, or under 45 ms after a tremor, it takes three equal notches, which have to be exact if they're under 45 ms apart. The third makes up any steps that the first two missed, even before a change of settings, unless a pause or a change of direction comes first. **Limit:** a drag that hits the notch exactly three times in a row is the wheel, so after a wheel of 120, the last event of 5 20 120 120 120 takes one step and not three when scrolling. In paging mode, those events turn a page each, all at once.
- Those first two take no more steps than they have notches, once momentum has been labeled or a gap has reached 45 ms since the last pause. If they were the touchpad's after all, its next event takes the steps that were put off. **Limit:** those are lost if the gesture ends or the settings change first.
- Until then, nothing that's labeled smooth puts off steps in scrolling mode, since no hand changes devices sooner. That lasts through reversals and pushes. Gaps in a tremor count, empty events don't shorten one, and a stall is a gap and not a pause.
- The first notch counts as exact, however it's rounded, if it breaks away from the gesture's direction, comes 45 ms or more after a tremor, or rises out of a fade by over 3 pixels with no push under way. **Limit:** a slow tail also sends 54 53 52, so a rounded wheel that cuts into a drag or a fast tail can need more than three notches. Under 45 ms apart, it may not be back until it pauses or turns.
- Movement that eases onto a remembered notch, by at most 3 pixels in under 45 ms, isn't the wheel, however often it repeats it. What eases off a notch by at most 3 pixels, with no pause, isn't another wheel.
- **Limit:** merged notches that cut into a drag scroll too far. With a wheel of 120 known, each 240 takes six steps and not two.
- **Limit:** a click against a tail that keeps coming turns a page back, and the rest of the tail turns it forward again, unless that's hinted as momentum.
- **Limit:** a long `pause` lets one click swallow the next swipe. With a pause of 1 s, a known wheel's single notch and a swipe 600 ms later turn one page between them.

### Momentum and pushes
- Momentum is labeled after about 60 ms of clear fading, so its first frames count as the fingers'. One frame that's 15% larger and faster starts that count again. The label comes off if the pace holds for 300 ms.
- A push is two events in a row that are half as large and fast again as the slowest since the fade, or since the fingers lifted. The new gesture begins at the second, and the first turns no page by itself. Under 8 pixels it takes two and a half times, and 2 pixels more, so a gentle push can be missed at 500 events a second or more.
- The second swipe that's missed for looking like a tail is one whose slow start is merged away or never reported, and that isn't half as fast again as the tail.
- Fingers have landed again if the movement stops for 30 ms and two frames, and comes back smaller and at a quarter of its speed.

### Stalls
These are the thresholds of README.md's rule.
- A wheel's gesture never stalls. Other movement is a crawl if it has less than a step or 40 pixels left to go, which is under 100 pixels a second at the default step size, or slower late in a long fade. Unless it's a crawl, `tick` waits a second to end it.
- The movement's way and speed are those of its latest event that wasn't a slip. Here that's up to 8 pixels of smaller events that go back or straight aside, unless the fingers have landed again.
- The rest of it goes in the same direction, or moves on both axes and within 63 degrees. It has kept about a quarter of the speed, and doesn't leap out of a fade. A swipe that starts from rest is too small for that, except after a slow drag.
- A first event after a pause may be many frames, so its speed isn't known. If it's at least a step or 40 pixels, an event that's half as large again is the rest of it. With no hint, one that's straight and within 2 pixels of double is two clicks instead.
- A silence is judged by the smallest step size since the latest movement. So a change of settings never makes `tick` end a gesture sooner, and a smaller step size can make it wait longer. **Limit:** if `tick` has already ended a stalled fade, its rest is a new gesture, which can turn a second page at a smaller step size.

### Hints
- A wheel's count that's out of range fails with `:bad_count`. Any change of its direction begins a gesture.
- What's left of the counts is kept through silence, ticks, changes of settings and other devices' events. It's dropped when any gesture begins in another direction, which a tremor doesn't do.
- **Limit:** the count of an event with no movement adds nothing, so a wheel whose amounts round to nothing loses steps.
- A touchpad's event puts off no steps for a suspected notch.
- Momentum is smooth. It carries on any gesture but a wheel's, at any size, for as long as `tick` would wait. It still ends the gesture if it reverses or turns, and a silence before that is a pause if it's longer than the `pause`.
- Momentum that crosses earlier momentum is a turn. If it only sets off across a locked axis, it carries the gesture on, since the fingers may have curved.
- A gesture that momentum begins scrolls, but never turns a page, even after a change of settings. A tremor is no gesture, so momentum doesn't carry one on.
- **Limit:** only the momentum's events may be lost. If the fingers go silent for longer than the pause and come back small, that's a new swipe, and its momentum can complete its page.
- Any other change of hint, or to or from none, drops any tremor, slip or steps that were put off. The event is read as the first after a pause.
- Unless a real pause comes between, the next gesture is then a reversal or a turn if its direction differs from the ended one's. Otherwise it's a push if that ended in hinted momentum, and this is neither a wheel's nor begun by hinted momentum. Otherwise it's a new device. Tremors between the two gestures don't change that.
- A known notch of any size stays known through hinted events, and a suspected one stays suspected, as through a pause.

### Changing the settings
- A change takes no step, and leaves alone the gesture's labels and totals, a wheel that's partly recognized, and the pause. One that's refused changes nothing. Step sizes are compared to a millionth of a pixel.
- In paging mode, the gesture under way turns its page at the first step size after the change, unless it has had one. Any step that it took in paging mode was its page, even if that was taken for a notch, and even if it has been through scrolling mode since. Steps that it took in scrolling mode aren't pages.
- A gesture that begins just after a change gets no steps for the tremor or slip from before it. All of that is still in its distance.
