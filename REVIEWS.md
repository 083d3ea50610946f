# Reviews

The three bugs below are fixed, and so are questions 7 and 8. The owner settled the other questions by leaving the program as it is.

## 2027-01-08, of 1f0dff6

One bug, in where a tap lands. I found none in the counting, the pinches' seal or "Clear the air".

### Bug: a tap on a small tube pinches another, even a whole lung

Places are pixels from the canvas's top left, on a new page at 1160 by 600.

- **Input.** Pause at once. Spread two fingers around (248, 247) until the zoom is at its limit. That point is now in the middle of a branch about 16 pixels wide, which feeds 5 sacs and is about 50 pixels clear of the main bronchus. Tap it, and play for 20 seconds.
- **Right answer.** That branch is pinched, and 5 sacs go stale. README.md says "Tap a tube to pinch it shut", and "A tap picks the tube or the pinch that's drawn under it". It names no tube as too small.
- **What it did.** It pinched the main bronchus. 1,347 sacs went stale, a breath fell to 241 mL, and the blood to 90%. A click on the same point with no zoom shuts the lung too.
- **How often.** With no pinch in place, I asked what a tap picks at the middle of each of the 3,200 cells of tube. None of the 2,241 that feed under 8 sacs is picked, and 2,102 of them give another tube. Of the 959 wider ones, 16 give a ring. For example, a click at (515, 410) is on a tube of 32 sacs, outside the lower ring. It pinches nothing, and moves the second close-up from 82 cells to 81.

### For the owner to decide

These look deliberate, or follow from the model, but could mislead a class.

1. **Should a clearing pass a pinch?** The ticket says "every tube and every sac", and SPEC.md says that no air passes a pinch. The program follows SPEC.md. Pinch the windpipe for 20 seconds and clear: all 2,620 sacs stay stale, and the page doesn't say to let go first. To rerun a pinch trial from clean lungs, a teacher has to let go, clear and find the same tube again.
2. **Should the first breath after a clearing read so differently?** The figures count real air, and the blood swells or shrinks the new air. Pull to 600 mL, clear, pull 60 more at once and hold for two seconds: 25 mL came in. After a minute of running on "Quick, shallow", the first breaths after a clearing read from 188 to 225 mL. The rhythm's are kept as ordinary whole breaths.
3. **Should a dropped breath outlast a Hold?** After 4 seconds of Calm, choose Hold, clear, and choose "Slow, deep". The first deep breath counts as the rest of the dropped one, so it isn't painted or reported, and Calm's 497 mL stays up for over 10 seconds.
4. **Should the "would be gasping" words outlast a clearing?** Run on "Quick, shallow" for 12 seconds, pause and clear. They stay up beside "0 of 2,620" stale sacs for the whole pause.
5. **Should the keyboard alone be able to do the ticket's case 6?** Holding the down arrow and going to the button lets go, so the breath stays up, and the figures don't go back to dashes.
6. **Should air that was trapped leave sooner?** Pinch the windpipe at the top of a "Slow, deep" breath, choose "Quick, shallow", and let go 15 seconds later. For about three seconds air only leaves, and two whole breaths read 0 mL with nothing pinched.

### What I tried

- **In a browser tab:** a drag that ends over the panel, a press that begins on the panel, two-finger taps and zooms, clearing twice, clearing by keyboard with the mouse held, clearing with the GPU lost, and a double click on Remove. I checked the layout under six of the seven messages, at 1160 by 600 and 390 by 844. Both gases' totals held through 320 random steps.
- **On the world itself:** 150 random lessons of 60 moves, checking the totals after each move, and every cell's amount and oxygen at each clearing. Also 20 rhythms out to the sliders' limits, sitting and running, a clearing at eight points of a breath, and hands that waver around 50 mL.
- **The gaps that README.md names:** 80 rounds of letting go, clearing and pinching the windpipe halved the sacs, with no panic, and they refilled within a breath of being let go. With a room a thousandth the size, tips went stale after what would be five or six days, and all of them after eight.
- **Not tried:** a real GPU's frame rate, or any browser but Chromium.

## 2027-01-08, a second look, of c9018c8

The code is the same, so the bug above is still open. This review looked at taps once a pinch is in place, a moving chest, other screens, and the built site in real time. It found two more bugs, the second of them small. Neither is in the counting or the pinches' seal.

### Bug: a tap on an open tube lets go of a pinch on another

Places are as above.

- **Input.** Pause at once. Click (224, 222), which pinches a branch of 407 sacs in the upper lobe. Then click (237, 238), in the middle of the lower lobe's trunk, which feeds 776 others. Play for 20 seconds.
- **Right answer.** Both are pinched, and 1,183 sacs go stale. Each click does its part of that when it's made alone. README.md says "A tap picks the tube or the pinch that's drawn under it", and names only small tubes and those beside a ring as exceptions. These are neither.
- **What it did.** The second click let the first pinch go, and pinched nothing. No sac went stale, and a breath still read 497 mL. The other order does the same. So does full zoom, where the second click is about 100 pixels from the pinch's nearer finger.
- **How often.** I pinched each of the 959 cells that feed 8 sacs or more, one at a time. For 655 of them, a tap in the middle of some other such cell lets the pinch go, though that cell is on a separate branch and clear of the fingers.

### Bug: a small phone cuts off both close-ups' carbon dioxide

- **Input.** Open the page in a window of 320 by 568, or of 667 by 375, which is a phone on its side.
- **Right answer.** Each close-up shows its oxygen and its carbon dioxide, as it does at 390 by 844.
- **What it did.** The line with the carbon dioxide is cut off by the picture's bottom edge. Under 3 of its 13.5 pixels show, so it can't be read, and the picture doesn't scroll. At 390 by 664, 375 by 667 and 360 by 640, the lower half or so is cut off.

### For the owner to decide

7. **Should a click pinch where the faint fingers are?** They show where a click would pinch, but ride away with the chest while the mouse is still. On a new page, point at (394, 287), and they appear on a branch of 58 sacs. Click 1.9 seconds later, with them still on it, and the trunk of 702 is shut instead, since that's now under the pointer. Of 878 places that I aimed at in a resting chest, 656 gave a different branch at the top of a Calm breath. For the same reason, "tap again to let go" in the same place added a second pinch at 357.
8. **On a phone, should a ring's number be part of the ring?** It's larger and brighter than the ring, and touches it. At 390 by 844, dragging either number by its middle moves nothing, and a tap on the "1" pinches a hidden tube of 30 sacs.
9. **Should a second finger work while the first holds the diaphragm?** With the windpipe pinched and the diaphragm held, a second finger's tap on the pinch or on "Let all go" does nothing. So touch alone can't let a pinch go during a held breath, which was case 7 of the ticket on following a breath.
10. **Should the key explain green?** A sac with 10 to 11% oxygen is drawn green, in the picture, its close-up and the bars. The key has only blue and amber for air.

### What I tried

- **The built site, in Chromium in real time:** a GPU process that crashes, a tab that's hidden with the down arrow held, leaving and coming Back, the right and middle buttons, a drag out of the window, the wheel during a pull, a screen of double density, and 20 window sizes up to 3840 by 2160. With a scrollbar that takes up room, the figures are still in sight at 1160 by 600.
- **The code that the no-panic proof leaves out:** 8,274 random steps in seven minutes, with up to four fingers, canceled touches, the wheel, keys, buttons and windows that leave the picture no width. Nothing panicked, the totals and the breath's figures added up, and the page's heap ended at 9 MB, from 6.
- **Keeping time:** running at 60 breaths of 1,500 mL burned 1,253 mL a minute by the clock, against 1,260. The GPU's draws were turned off for that and for the random steps.
- **The words against the figures:** 27 mixes of rate, depth and activity, for nearly three minutes each. Once the lungs had settled, no message flickered, and the warning was up wherever the blood fell under 89%.
- **Not tried:** a real GPU, a real phone, a screen reader, or any browser but Chromium.
