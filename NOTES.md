# Notes

## Open questions
There are none.

## Limits
The events can't settle these, so the owner has. They're the limits of the rules below. README.md gives the main ones, and says which of those a hint lifts.
- **Amounts are pixels unless an event says lines.** A stream of 1s or 2s in pixels is a creeping finger, and never a wheel.
- **A swipe that opens exactly like a wheel counts as one.** If its first event is exactly three known notches, it takes three steps, and one more for the rest of it. That goes on while the amounts stay near whole notches, so a very slow fade from 160 pixels turns 33 pages after a wheel of 40. A swipe that opens with three equal amounts can be a new wheel too. This also covers a second swipe that leaps from a fade to within a pixel of the known notch, as 11 52 107 can after a notch of 53.
- **In paging mode, one or two notches that cut into a drag may turn nothing,** if a pause or a reversal follows. A drag that keeps to the notch size and is then taken for the wheel turns a page for each of those events, all at once.
- **A notch under 30 pixels has to be exact, and is learned again after the touchpad is used,** since slow fingers send the same amounts. Such a wheel loses steps if it's rounded, as in 13 13 13 14.
- **A second swipe that looks like the first one's tail is missed,** seeds 131 and 1161 of the simulated touchpads included. That's one whose slow start is merged away or never reported, and that isn't half as fast again as the tail.
- **Events are taken to be merged, never lost, and timed to a few milliseconds.** Otherwise a swipe often turns an extra page.
- **A swipe may finish the page of a nudge just before it.** A nudge of 38 pixels and a swipe 60 ms later turn two pages.
- **A finger that slows for as long as a fade and then speeds up is a new push.**
- **A wheel's amounts that aren't multiples of one size are smooth, and equal parts of a notch each count as a notch.**
- **Steps that are put off can be lost:** a tiny wheel's, if a pause comes before its third single notch, and a drag's, if it ends on a suspected notch. The other rules below say when steps are put off.
- **A drag that hits the known notch exactly, three times in a row, is the wheel,** even within 45 ms. After a wheel of 120, the third 120 of 5 20 120 120 120 is a notch, and takes one step and not three.
- **A stall isn't a pause, for the rule on drags.** A silence that the gesture carries on over is a gap of 45 ms or more, so a suspected notch after it puts off steps.
- **A hint is believed,** so a wrong one gives wrong steps, and so does hinting only some events of a kind.
- **Under rule 9, only the momentum's events may be lost.** If the fingers go silent for longer than the pause and come back small, that's a new swipe, as it is with no hints, and its momentum can complete its page.
- **Hinted momentum that sets off across a locked axis isn't a turn,** since the fingers may have curved, so it carries the gesture on. Hinted momentum that crosses earlier momentum is a turn.
- **An event with no movement is refused if its count is out of range,** as it would be for being out of order.
- **A swipe that has turned its page turns no other after a change of settings,** even by way of scrolling mode. Steps that it took in scrolling mode aren't pages, so it can still turn one after those.
- **A change drops the steps that a drag has put off for a suspected notch.** If it was the wheel, its notches still get their steps.
- **A gesture that begins just after a change gets no steps for the tremor or slip from before it.** All of that is still in its distance.
- **A swipe soon after a slow, steady drag can be taken for the rest of that drag,** and turn no page. Fingers that hesitate within one swipe can send the same events.
- **Three gestures in a row of the same merged notches are learned as a new notch,** so steps can be lost until the real one is learned again.
- **A stall outside README.md's rule can turn a second page.** So can two stalls in a row, one just after the fingers slow to a crawl, and one of just over a second, even with nothing lost.
- **Only 8 pixels of a long drift back along a curve are made up,** so a drag that then goes forward isn't left dead.
- **A rounded wheel that cuts into a drag or a fast tail can need more than three notches.** Only its first notch's rounding is forgiven, and only in the fade, since a slow tail also sends 54 53 52. Under 45 ms apart, it may not be back until it pauses or turns.
- **A rounded new notch may not be learned if one of its two sizes is within a pixel of the old notch,** as with 54½ after 53, so its turns can lose steps.
- **A notch that's learned too small multiplies the real wheel's steps.** If a slow nudge of 10 10 10 replaces a wheel of 120, its next two clicks turn 12 pages each.
- **A merged notch starts the learning of a larger notch again.** After a wheel of 40, gestures of 120 120 240 120 never teach 120, so each of their notches takes three steps.
- **A larger notch is never learned by someone who keeps changing devices.** After a wheel of 40, two clicks of 120 between swipes go on turning three pages each.
- **A wheel that's spun fast before it's known turns one page,** as twenty notches of 40 pixels do at 20 ms apart.
- **A fast start keeps a new wheel from being recognized until it pauses.** Two notches of 53 that are 20 ms apart, and then thirty at 100 ms, turn one page.
- **A notch in a fade has to be faster as well as larger,** to count at once. When a fade is down to 8 pixels a frame, a known notch of 100 turns a page 100 ms later, but not 150 ms later.
- **Merged notches that cut into a drag scroll too far,** since they're counted as its distance. With a wheel of 120 known, each 240 takes six steps and not two.
- **A wheel click against a tail that keeps coming lets the swipe turn another page.** The click turns a page back, and the rest of the fade turns it forward again, unless it's hinted as momentum.
- **A long `pause` lets one click swallow the next swipe.** With a pause of 1 s, a known wheel's single notch and a swipe 600 ms later turn one page between them.
- **A wobble can set the axis against the swipe.** An (x, y) of (0, 3), and then (-18, 10), (-36, 20) and so on, turns a page down, though it goes further left.
- **Axes that are sent as separate events can skip dozens of pages,** since a swipe near the diagonal then looks like a wheel that keeps turning.
- **Throttling more slowly than `pause` skips pages,** since each event can then be a gesture of its own.
- **A step size that keeps changing freezes a drag's steps,** since each change drops the part of a step that has built up.
- **A tick and then a smaller step size can turn a second page,** if the tick ended a stalled fade whose rest is a step at the new size.
- **A hinted wheel loses the counts of events that round to no movement.** Of 240 events with a count of 1, if only every third has a pixel, none takes a step.

## Rules that must always hold
1. In paging mode, one swipe and its steadily fading tail never turn more than one page, even through a stall, within the limits above.
2. Once my wheel is recognized, each notch is exactly one step, however it's rounded, within the limits above.
3. Having used a wheel doesn't make my drags scroll short, within the limits above.
4. When I clearly reverse, a new gesture starts, and nothing left over from the old direction counts for it or against it.
5. A fresh swipe counts, even while the last one is still fading, within the limits above.
6. A gesture keeps to one axis and one direction, and its updates add up to its totals.
7. An event that is refused changes nothing, and no event crashes my program.
8. A hinted wheel turned one way takes exactly one step for each full notch of its counts, whatever its amounts and timing.
9. In paging mode, hinted momentum never turns a second page for my swipe, whatever its amounts and timing, and whichever of its events are lost.
10. A change of settings never makes a drag jump: its distance from before the change earns no smooth step after it.
11. A change of settings never makes the interpreter forget my wheel.
12. Trembling fingers never creep: going back and forth by less than a clear reversal never takes a gesture past the furthest that they've reached, whatever they do on the other axis.

## Other rules that a user would notice
- A gesture begins once the movement adds up to 3 pixels, or at a hinted wheel's first event. Less than that between two pauses is dropped, and so is a tremor the other way before the gesture.
- A gesture's leftover fraction of a smooth step is discarded however it ends.
- A reversal is clear at 8 pixels, or at one notch. A smaller slip moves nothing, and is made up before the gesture moves on.
- Going back along a diagonal is a reversal too, once it has gone 8 pixels back on the gesture's axis. It's a curve if the gesture had already gone 8 pixels to that side. Movement that's over twice as far sideways as back only reverses a gesture that had gone 8 pixels to the other side.
- Once a gesture has curved to go mostly sideways, its drift backward adds nothing toward a reversal. Up to 8 pixels of it are still made up before the gesture moves on.
- The axis is the larger amount's, and a tie is vertical. It's locked after 16 pixels or a step. After that, only a push, a notch, or a swipe across the momentum changes it, and each begins a new gesture.
- A wheel is recognized at its third equal amount, or its second repeat among multiples of one, with nothing on the other axis. Until then, notches under 30 pixels have to be 45 ms apart, and those under 90 pixels 25 ms apart.
- While the source is unknown, an event takes at most one step. The event that gets a wheel recognized also takes the steps that its gesture's earlier notches missed.
- A notch of 30 pixels or more may be off by a pixel, and is remembered while a touchpad is used. A smaller one has to be recognized again.
- Merged notches of 30 pixels or more may be off by a pixel each, but by at most 4 in the first two events after a pause. In the first, they have to be exact if the notch is a multiple of 10 pixels.
- A remembered wheel is back at its first notch after a pause, in a new direction, or if that's three times the size of the fade's latest event and half as fast again. In the middle of other movement, or under 45 ms after a tremor, it takes three equal notches, which have to be exact if they're under 45 ms apart. The first two take at most a step each, except as the next line says, and the third makes up any that they missed, unless a pause or a change of direction comes first. If they were the touchpad's after all, its next event takes the steps that were put off, which are lost if the gesture ends first.
- A remembered wheel's first notch counts as exact, however it's rounded, if it breaks away from the gesture's direction, comes 45 ms or more after a tremor, or rises out of a fade by over 3 pixels with no push under way.
- In scrolling mode, nothing that's labeled smooth puts off steps from a pause until momentum is labeled or a gap reaches 45 ms, since no hand changes devices sooner. That lasts through reversals and pushes. Gaps in a tremor count, and empty events don't shorten one.
- Movement that eases onto a remembered notch, by at most 3 pixels in under 45 ms, isn't the wheel, however often it repeats it. What eases off a notch by at most 3 pixels, with no pause, isn't another wheel.
- After a pause, multiples of a known notch under 10 pixels count at once only if two single notches opened the gesture. Otherwise they're labeled unknown, and the wheel stays known, for as long as the events are exact whole notches, one way and at least 45 ms apart. The third single notch makes up the steps that were put off, which may be lost if a pause or a change of direction comes first.
- A new notch size is learned as the first was. If it's a multiple of an old one of 10 pixels or more, that takes three gestures. From 30 pixels, their amounts may differ by a pixel, and the latest becomes the notch. It can take five if only some of them pass for a multiple.
- Momentum is labeled after about 60 ms of clear fading, so its first frames count as the fingers'. One frame that's 15% larger and faster starts that count again. The label comes off if the pace holds for 300 ms.
- A push is two events in a row that are half as large and fast again as the slowest since the fade, or since the fingers lifted. Under 8 pixels it takes two and a half times, and 2 pixels more, so a gentle push can be missed at 500 events a second or more. The new gesture begins at the second, and the first turns no page by itself.
- Fingers have landed again if the movement stops for 30 ms and two frames, and comes back smaller and at a quarter of its speed.
- Movement that stops at speed, other than a wheel's, can carry on up to a second later if the next event looks like the rest of it. So can a fade that may have a step or 40 pixels left. An event of about one known notch is the wheel's. `tick` waits that long to end either.
- The rest of a movement goes in the same direction, or moves on both axes and within 63 degrees of it. Its way and speed are those of its latest event that wasn't a slip. Here that's up to 8 pixels of smaller events that go back or straight aside, unless the fingers have landed again.
- A first event after a pause may be many frames. If it's at least a step or 40 pixels, and a silence follows, an event that's half as large again is the rest of it. With no hint, one that's straight and within 2 pixels of double is two clicks instead.
- An event with no movement only acts as a `tick`, whatever its hint, and its count adds nothing. Amounts are read to a millionth of a pixel, so less than half of that is no movement.

### Hints
The rules above on notches are for events with no hint.
- A wheel's count is from 0 to 120,000, and any other refuses the event. Each full 120 takes a step in both modes, and any change of direction begins a gesture.
- What's left of the counts is kept through silence, ticks and other devices' events. It's dropped by `finish`, and when any gesture begins in another direction, which a tremor doesn't do.
- A touchpad's event is smooth, is never a notch, and puts off no steps for one.
- Momentum is smooth and labeled as momentum, and is never a push or a notch. It carries on any gesture but a wheel's, at any size, for as long as `tick` would wait. If it reverses or turns after a silence that's longer than the pause, that silence was a pause.
- A gesture that hinted momentum begins never turns a page. A tremor is no gesture, so momentum doesn't carry one on.
- Any other change of hint, or to or from none, ends the gesture, and drops any tremor, slip or steps that were put off. The event is read as the first after a pause.
- Unless a real pause comes between, the next gesture is then a reversal or a turn if its direction differs from the ended one's. Otherwise it's a push if that ended in hinted momentum, and this is neither a wheel's nor begun by hinted momentum. Otherwise it's a new device. Tremors between the two gestures don't change that.
- Hinted events teach nothing about the notch size. A known notch of any size stays known through them, and a suspected one stays suspected, as through a pause.

### Changing the settings
- The mode and step size change together, between any two events, and apply from the next. A step size that's refused at the start is refused here, with the same error, and nothing changes. Nor does it for the settings in force, with the step size read to a millionth of a pixel.
- A change takes no step and ends no gesture. The one under way keeps its labels and totals, but only its distance after the latest change earns smooth steps: one for each step size in scrolling mode, and its page at the first in paging mode.
- Any step that a gesture took in paging mode was its page, even if it was taken for a notch. One that hinted momentum began still turns none.
- Notches from before a change get their steps when the wheel is recognized, and what's left of a hinted wheel's counts is kept.
- Whether a silence may be a stall goes by the smallest step size since the latest movement. So a change never makes `tick` end a gesture sooner, and a smaller step size can make it wait longer. If `tick` has already ended a stalled fade, its rest is a new gesture, which can turn a page at a smaller step size.
