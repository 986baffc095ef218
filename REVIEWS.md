# Reviews

## 2027-01-08, at 9cad9cd
I called the JavaScript build with about 200,000 generated sessions whose right answer was known: swipes at any angle, curved, rounded four ways, throttled and stalled; second swipes, with and without hints; and wheels with changes of settings between their notches. By hand I tried extreme times, bad options, a recording of a million events (2 s), and the gaps that README.md and NOTES.md name. I found three bugs, and saw each from a Stet test too. None involves a change of settings.

Below, amounts are vertical pixels with no hint, 16 ms apart, in paging mode with the default step size and pause, unless a case says otherwise. `flick` (3 8 19 37 58 71) and `fade` are those of tests/streams.tests.

### Bugs
**1. A rounded wheel whose notch doubles takes two steps for each notch, and never recovers.**
- Input: 53 54 53 53, 80 ms apart, so `notch_size()` is 53. Then 107 106 107, repeated 100 times, with 2 s between clicks. That's a notch of 53⅓ in whole pixels, after a zoom or another mouse has doubled it.
- Right answer: one step a click from about the third, so about 302 in all. NOTES.md says that a notch of 30 pixels or more may be off by a pixel, and that a new notch that's a multiple of the old one is learned in three gestures. A new interpreter takes 300 steps for these clicks, and an exact 106 after 53 takes 302.
- It did: 600 steps, so every other slide is skipped, and `notch_size()` was still 53. So it was in bursts of three clicks, and for 67 66 67 after 33⅓.

**2. One swipe turns two pages if its first event is merged and the program then stalls.**
- Input: 196, then 871 after 304 ms, then `fade(70.0)[19..]`, which is 26 25 24 and so on. That's `flick` merged into one event, and then the fade's first 19 frames merged while the page is turned. Nothing is lost, and the times are exact.
- Right answer: one page, by SPEC.md and rule 1, whose limits allow merged events. With `flick` unmerged, the same stall gives one gesture and one page.
- It did: two gestures, of 196 and 1,392 pixels, and two pages. It's the same with `:touchpad` on every event, and right if the fade is hinted `:momentum`.
- Of 10,000 noiseless swipes whose first 30 to 150 ms came as one event, followed by a stall of 210 to 900 ms, 57% turned an extra page. With one stall anywhere, none did. With two stalls in a row, 19 did, so that may be a second way in. These counts leave out any swipe that was labeled as a wheel.

**3. A brisk swipe just after a slow, steady drag turns no page.**
- Input A: thirty events of 3, which turn a page. After 190 ms, `flick` and `fade(70.0)`.
- Input B: thirty events of 2, which turn a page. After 900 ms, 19 37 58 71 and `fade(70.0)`.
- Right answer: two gestures and two pages, by rule 5. The swipe comes after a stop of 11 frames or more, and reaches over 20 times the drag's speed. The decided limit only gives up a second swipe that lacks its slow start and isn't half as fast again as the tail. The thresholds in NOTES.md for landings and stalls do describe what happens, but no limit says that it costs a whole swipe.
- It did: one gesture and one page, of 1,678 pixels for A and 1,637 for B. Hinting the fingers and the momentum changes neither.
- After a drag of 1 pixel a frame, every swipe that I tried within 200 ms was lost, even one that starts at 1 pixel.

### For the owner to decide
These follow from NOTES.md or look deliberate, but could hurt a user. I ran each.
- **A notch that's learned too small multiplies the real wheel's steps.** With a wheel of 120 known, a nudge of 10 10 10 at 50 ms apart becomes the wheel, and the next two real clicks turn 12 pages each. A program that throttles its events could send that nudge.
- **A merged notch starts the learning of a larger notch again.** After a wheel of 40, fifty gestures of 120 120 240 120 left the notch at 40, and the last still took 15 steps for its 5 notches.
- **Throttling more slowly than `pause` skips pages.** One swipe, added up every 256 ms as 757 469 207 91 40 17 7, turns 5. README.md's advice on throttling gives no such limit.
- **A step size that keeps changing freezes a drag's steps.** With a change of 0.01 before each event, as in an animated zoom, a drag of 2,099 pixels took no step. The ticket asks for the leftover fraction to be dropped.
- **A tick and then a smaller step size can turn a second page.** After `flick` and `fade(70.0, 1.4)`, a tick at 240 ms and a change to a step size of 10, an event of 14 at 250 ms turns one. With no tick it doesn't.
- **A wobble can set the axis against the swipe.** (x, y) of (0, 3), and then (-18, 10), (-36, 20) and so on, turns a page down. The swipe goes nearly twice as far left, which would be a page back.
- **A wheel that's spun fast before it's known turns one page.** Twenty notches of 40 pixels, which is one line, at 20 ms apart took 1 step.
- **Merged notches that cut into a drag scroll too far.** In scrolling mode, with a wheel of 120 known, 5 20 55 90 and then 240 240 at 80 ms apart take 6 steps for each pair of notches.

These limits, which the owner has already decided, behave as NOTES.md says: frames that are lost as the fingers lift turn a second page, two notches that cut into a drag turn nothing, a rounded wheel of 13⅓ took 4 steps for 10 notches, and a very slow fade from 160 pixels turned 25 pages after a wheel of 40.
