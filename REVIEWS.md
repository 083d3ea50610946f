# Reviews

## 2027-01-08, of 1f0dff6

One bug, in where a tap lands. I found none in the counting, the pinches' seal or "Clear the air".

### Bug: a tap on a small tube pinches another, even a whole lung

Places are pixels from the canvas's top left, on a new page at 1160 by 600.

- **Input.** Pause at once. Spread two fingers around (248, 247) until the zoom is at its limit. That point is now in the middle of a branch about 16 pixels wide, which feeds 5 sacs and is about 50 pixels clear of the main bronchus. Tap it, and play for 20 seconds.
- **Right answer.** That branch is pinched, and 5 sacs go stale. README.md says "Tap a tube to pinch it shut", and "A tap picks the tube or the pinch that's drawn under it". It names no tube as too small.
- **What it did.** It pinched the main bronchus. 1,347 sacs went stale, a breath fell to 241 mL, and the blood to 90%. A click on the same point with no zoom shuts the lung too.
- **How often.** With no pinch in place, I asked what a tap picks at the middle of each of the 3,200 cells of tube. None of the 2,241 that feed under 8 sacs is picked, and 2,102 of them give another tube. Of the 959 wider ones, 16 give a ring. For example, a click at (515, 410) is on a tube of 32 sacs, outside the lower ring. It pinches nothing, and moves the second close-up from 82 cells to 81.

### For the owner to decide

These look deliberate, or follow from the model, but could mislead a class.

1. **Should a clearing pass a pinch?** The ticket says "every tube and every sac", and SPEC.md says that no air passes a pinch. The program follows SPEC.md. Pinch the windpipe for 20 seconds and clear: all 2,620 sacs stay stale, and the page doesn't say to let go first. To rerun a pinch trial from clean lungs, a teacher has to let go, clear and find the same tube again.
2. **Should the first breath after a clearing read so differently?** The figures count real air, and the blood swells or shrinks the new air. Pull to 600 mL, clear, pull 60 more at once and hold for two seconds: 25 mL came in. After a minute of running on "Quick, shallow", the first breaths after a clearing read from 188 to 225 mL. The rhythm's are kept as ordinary whole breaths.
3. **Should a dropped breath outlast a Hold?** After 4 seconds of Calm, choose Hold, clear, and choose "Slow, deep". The first deep breath counts as the rest of the dropped one, so it isn't painted or reported, and Calm's 497 mL stays up for over 10 seconds.
4. **Should the "would be gasping" words outlast a clearing?** Run on "Quick, shallow" for 12 seconds, pause and clear. They stay up beside "0 of 2,620" stale sacs for the whole pause.
5. **Should the keyboard alone be able to do the ticket's case 6?** Holding the down arrow and going to the button lets go, so the breath stays up, and the figures don't go back to dashes.
6. **Should air that was trapped leave sooner?** Pinch the windpipe at the top of a "Slow, deep" breath, choose "Quick, shallow", and let go 15 seconds later. For about three seconds air only leaves, and two whole breaths read 0 mL with nothing pinched.

### What I tried

- **In a browser tab:** a drag that ends over the panel, a press that begins on the panel, two-finger taps and zooms, clearing twice, clearing by keyboard with the mouse held, clearing with the GPU lost, and a double click on Remove. I checked the layout under six of the seven messages, at 1160 by 600 and 390 by 844. Both gases' totals held through 320 random steps.
- **On the world itself:** 150 random lessons of 60 moves, checking the totals after each move, and every cell's amount and oxygen at each clearing. Also 20 rhythms out to the sliders' limits, sitting and running, a clearing at eight points of a breath, and hands that waver around 50 mL.
- **The gaps that README.md names:** 80 rounds of letting go, clearing and pinching the windpipe halved the sacs, with no panic, and they refilled within a breath of being let go. With a room a thousandth the size, tips went stale after what would be five or six days, and all of them after eight.
- **Not tried:** a real GPU's frame rate, or any browser but Chromium.
