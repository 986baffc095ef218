# Reviews

## 2027-01-08, at 9cad9cd
I called the JavaScript build with about 200,000 generated sessions whose right answer was known: swipes at any angle, curved, rounded four ways, throttled and stalled; second swipes, with and without hints; and wheels with changes of settings between their notches. By hand I tried extreme times, bad options, a recording of a million events (2 s), and the gaps that README.md and NOTES.md name. I found three bugs, and saw each from a Stet test too. None involves a change of settings.

Below, amounts are vertical pixels with no hint, 16 ms apart, in paging mode with the default step size and pause, unless a case says otherwise. `flick` (3 8 19 37 58 71) and `fade` are those of tests/streams.tests.

### Bugs
**1. A rounded wheel whose notch doubles takes two steps for each notch, and never recovers.**
- Input: 53 54 53 53, 80 ms apart, so `notch_size()` is 53. Then 107 106 107, repeated 100 times, with 2 s between clicks. That's a notch of 53⅓ in whole pixels, after a zoom or another mouse has doubled it.
- Right answer: one step a click from about the third, so about 302 in all. NOTES.md says that a notch of 30 pixels or more may be off by a pixel, and that a new notch that's a multiple of the old one is learned in three gestures. A new interpreter takes 300 steps for these clicks, and an exact 106 after 53 takes 302.
- It did: 600 steps, so every other slide is skipped, and `notch_size()` was still 53. So it was in bursts of three clicks, and for 67 66 67 after 33⅓.

**2. One swipe turns two pages if its first event is merged and the program then stalls.**
- Input: 196, then 871 after 304 ms, then `fade(70.0)[19..]`, which is 26 25 24 and so on. That's `flick` merged into one event, and then the fade's first 19 frames merged while the page is turned. Nothing is lost, and the times are exact.
- Right answer: one page, by SPEC.md and rule 1, whose limits allow merged events. With `flick` unmerged, the same stall gives one gesture and one page.
- It did: two gestures, of 196 and 1,392 pixels, and two pages. It's the same with `:touchpad` on every event, and right if the fade is hinted `:momentum`.
- Of 10,000 noiseless swipes whose first 30 to 150 ms came as one event, followed by a stall of 210 to 900 ms, 57% turned an extra page. With one stall anywhere, none did. With two stalls in a row, 19 did, so that may be a second way in. These counts leave out any swipe that was labeled as a wheel.

**3. A brisk swipe just after a slow, steady drag turns no page.**
- Input A: thirty events of 3, which turn a page. After 190 ms, `flick` and `fade(70.0)`.
- Input B: thirty events of 2, which turn a page. After 900 ms, 19 37 58 71 and `fade(70.0)`.
- Right answer: two gestures and two pages, by rule 5. The swipe comes after a stop of 11 frames or more, and reaches over 20 times the drag's speed. The decided limit only gives up a second swipe that lacks its slow start and isn't half as fast again as the tail. The thresholds in NOTES.md for landings and stalls do describe what happens, but no limit says that it costs a whole swipe.
- It did: one gesture and one page, of 1,678 pixels for A and 1,637 for B. Hinting the fingers and the momentum changes neither.
- After a drag of 1 pixel a frame, every swipe that I tried within 200 ms was lost, even one that starts at 1 pixel.

### For the owner to decide
These follow from NOTES.md or look deliberate, but could hurt a user. I ran each.
- **A notch that's learned too small multiplies the real wheel's steps.** With a wheel of 120 known, a nudge of 10 10 10 at 50 ms apart becomes the wheel, and the next two real clicks turn 12 pages each. A program that throttles its events could send that nudge.
- **A merged notch starts the learning of a larger notch again.** After a wheel of 40, fifty gestures of 120 120 240 120 left the notch at 40, and the last still took 15 steps for its 5 notches.
- **Throttling more slowly than `pause` skips pages.** One swipe, added up every 256 ms as 757 469 207 91 40 17 7, turns 5. README.md's advice on throttling gives no such limit.
- **A step size that keeps changing freezes a drag's steps.** With a change of 0.01 before each event, as in an animated zoom, a drag of 2,099 pixels took no step. The ticket asks for the leftover fraction to be dropped.
- **A tick and then a smaller step size can turn a second page.** After `flick` and `fade(70.0, 1.4)`, a tick at 240 ms and a change to a step size of 10, an event of 14 at 250 ms turns one. With no tick it doesn't.
- **A wobble can set the axis against the swipe.** (x, y) of (0, 3), and then (-18, 10), (-36, 20) and so on, turns a page down. The swipe goes nearly twice as far left, which would be a page back.
- **A wheel that's spun fast before it's known turns one page.** Twenty notches of 40 pixels, which is one line, at 20 ms apart took 1 step.
- **Merged notches that cut into a drag scroll too far.** In scrolling mode, with a wheel of 120 known, 5 20 55 90 and then 240 240 at 80 ms apart take 6 steps for each pair of notches.

These limits, which the owner has already decided, behave as NOTES.md says: frames that are lost as the fingers lift turn a second page, two notches that cut into a drag turn nothing, a rounded wheel of 13⅓ took 4 steps for 10 notches, and a very slow fade from 160 pixels turned 25 pages after a wheel of 40.

## 2027-01-08, second review, at f4fbcd5
I looked where the first review didn't: stalls in swipes that cross the diagonal, fingers that tremble on both axes, a wheel that comes back during a fade, two devices at once, and axes that come as separate events. That was about 300,000 generated sessions through the JavaScript build. I found three more bugs, and saw each from a Stet test too. The terms are those of the review above.

These gave no trouble: a second swipe along, across or against a straight or curved one, with and without hints; bad arguments, and 300,000 refused events, from JavaScript; and a short session from Python. On 20,000 jumbled streams, with pauses of 20 ms to 1.5 s, no step or distance changed when I added ticks or empty events, mirrored the stream, moved its clock or gave it in lines.

### Bugs
**4. One stall makes a swipe turn two pages, if the swipe crosses the diagonal during it.**
- Input, as (x, y): (1, 3), (4, 8), (12, 19), (30, 37), which turn the page. Then (944, 764) after 304 ms, and (29, 23), (28, 22), (26, 21) and so on, fading by 5% a frame. That's a swipe in a gentle arc, with 19 frames merged while the page is turned. Nothing is lost, and the times are exact.
- Right answer: one page, by SPEC.md and rule 1, whose limits allow merged events. With those frames unmerged, it's one gesture and one page.
- It did: a gesture down of 67 pixels and one right of 1,522, and two pages. It's the same with `:touchpad` on every event.
- The swipe needn't curve: `flick` with x a pixel less than y, and then (872, 871) after 304 ms, turns two as well. So does `flick`, a slip of -1 as the fingers lift, and 871 after 304 ms.
- With a stall of 210 to 900 ms as the page turned, an extra page came from 14% of 3,000 noiseless swipes that curve by 20 to 40 degrees, and from 12% of straight ones in whole pixels that were within 5 degrees of the diagonal. README.md's table says under 0.2%. Unlike in bug 2, the first event isn't merged.

**5. A known wheel that comes back during a fade loses notches, if the first is rounded the other way.**
- Input: 53 54 53 53, 80 ms apart, so `notch_size()` is 53. After 2 s, `flick` and `fade(70.0, 3.0)`, which ends at 3. Then one of these, starting 100 ms later:

| Notches | Right answer | It turned |
|-|-:|-:|
| 54 | 1 | 0 |
| -54 -53, 100 ms apart | -2 | -1 |
| 54 53 53, ten times over, 35 ms apart | 30 | 1 |

- Why: rule 2. NOTES.md says that a notch of 30 pixels or more may be off by a pixel, and that a remembered wheel is back at its first notch in a new direction, or if that's three times the fade's latest event. The decided limit is only for one or two notches that cut into a drag.
- The same clicks in another order are all counted: 53 turns 1, -53 -54 turn -2, and ten of 53 54 53 turn 30.

**6. Fingers that tremble in place creep forward, and turn a page.**
- Input: 5 and 15, and then (x, y) of (3, 1) and (-3, -1) in turn, 100 times each. The fingers end where they were after the first 20 pixels, and never get further than 21.
- Right answer: 21 pixels and no step. NOTES.md says that a small slip "moves nothing, and is made up before the gesture moves on". Its exception for a curve is only about reversals. A tremble of (0, 1) and (0, -1), or of (2, 1) and (-2, -1), does give 21 pixels.
- It did: 118 pixels and a page, or two steps in scrolling mode. The `:touchpad` hint doesn't help. A drag that goes on sideways creeps too: with (10, 1) and (10, -1) in turn, it goes 120 pixels down.
- After the same 20 pixels, I moved the fingers at random within a pixel of one point, each frame for 5 s. 59% of 3,000 such sessions took a step.

### For the owner to decide
These look deliberate or aren't covered by the notes, but could hurt a user. I ran each.
- **A wheel click against a tail that keeps coming lets the swipe turn another page.** With a wheel of 120 known, a click of -120 after the 16th event of a swipe's fade turns a page back, and the rest of the fade turns it forward again. Three clicks are undone three times. Hinting the momentum cures it.
- **A fast start keeps a new wheel from being recognized until it pauses.** Two notches of 53 at 20 ms apart, and then thirty at an easy 100 ms, turn 1 page. With 25 ms for that one gap, they turn 32.
- **A notch in a fade has to be faster as well as larger,** which NOTES.md doesn't say. After `fade(70.0, 8.0)`, a known notch of 100 turns a page if it comes 100 ms later, and none at 150 ms.
- **A larger notch is never learned by someone who keeps changing devices.** After a wheel of 40, twenty rounds of a swipe and two separate clicks of 120 left the notch at 40, and each click turned 3 pages.
- **Axes that are sent as separate events can skip dozens of pages.** README.md doesn't say to join them. Send 4 17 34 52 70 84 91 91 and `fade(86.0)`, each as y and then as x at the same time: it turns 36 pages, and the wheel becomes 91. Joined, it turns 1. That was rare and only near 45 degrees, but with x sent first, a third of the swipes at 20 to 45 degrees from vertical didn't turn just one page down.
- **A long `pause` lets one click swallow the next swipe.** With a pause of 1 s, a known wheel's single notch and a whole swipe 600 ms later turn one page between them.
- **A hinted wheel loses the counts of events that round to no movement,** though rule 8 says "whatever its amounts". 240 events with a count of 1, of which every third has a pixel, take no step for their two notches.
- **A stall of just over a second turns a second page, even with nothing lost.** After `flick`, the fade's first 66 frames merged at 1,056 ms do. NOTES.md gives that threshold, but not as a limit of rule 1.
