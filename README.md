# One Breath at a Time

This is a pair of lungs for a biology class, drawn in a web browser. It shows why quick, shallow breaths leave the far tips of the lungs stale, though they move as much air as calm ones.

An airway branches out to 2,620 sacs, each wrapped in blood. Oxygen is blue, carbon dioxide is amber, and the blood turns from violet to red as it takes oxygen on.

## Running it

You need Stet, and a browser that has WebGPU. Run this in the project's folder, and then open http://127.0.0.1:8080.

    stet run --watch

## A first lesson

The page opens with someone sitting and breathing calmly. You can start whenever you like.

1. Press **Quick, shallow**. The rhythm is still 8.0 liters a minute, in more and smaller breaths.
2. Wait 20 seconds, and read the panel. About 200 mL came in with the last breath. Of that, 144 mL stayed in the tubes, and only about 55 mL reached the sacs. About 1,900 sacs were reached, and they get 2.2 liters of fresh air a minute.
3. Look at the bottom corners of the lungs, where the farthest sacs have turned amber. "Stale sacs" is in the hundreds. The count depends on when you pressed, and grows the longer you wait.
4. Press **Calm**, and wait 20 seconds more. About 495 mL came in, all 2,620 sacs were reached, and they get 5.4 liters a minute. No sac is stale, though that takes a little longer if the shallow breaths went on for minutes.

Every breath has to fill about 150 mL of tubes first, so a small one turns back before the far tips.

## Using the rest

- **Drag the diaphragm** down to take a breath by hand, or focus the picture and hold the down arrow.
- **Press "Walking" or "Running",** and find a rate and depth that keep up.
- **Tap a tube** to pinch it shut between two fingers, and tap the pinch to let go.
- **Drag a ring** to any sac, to see gas crossing its wall close up. A line joins each ring to its close-up, or on a phone, a number does.
- **Zoom** with the wheel, two fingers or the buttons.
- **Turn on "Show this breath"** to paint a breath in magenta, and press "Keep this breath" to compare it with others.
- **Press "Clear the air"** to start a trial from clean lungs.
- **With a keyboard,** Tab past the picture to a crosshair. The arrows move it, and push a zoomed picture along at its edges. Enter or Space taps a tube, takes hold of a ring or the diaphragm, or lets go.

### What could surprise a teacher

- **To rerun a pinch trial from clean lungs,** you have to let go, clear the air, and pinch again. The page doesn't remind you.
- **The first breaths after a clearing read oddly,** since the blood swells or shrinks the new air. A runner's 200 mL breaths can read from 188 to 225 mL.
- **A breath that a clearing dropped outlasts "Hold".** The next rhythm's first breath may count as the rest of it, and go unpainted and unreported.
- **The words above the controls outlast a clearing during a pause,** so "would be gasping" can stay up beside no stale sacs.
- **A clearing doesn't refill a sac that has shrunk** behind a pinch. If you let go, clear and pinch again, all in a pause, the sac gets smaller each time, until air is given time to flow in.
- **Air that was trapped has to leave first.** If you let go of a pinch on a full chest, a shallow breath or two can read 0 mL.
- **It takes a pointer and the keyboard together** to let a pinch go, or to clear the air, while holding the diaphragm. A second finger does nothing while the first holds it.
- **Green isn't in the key.** It's air that's about to go stale, with 10 to 11% oxygen.
- **"Hold" leaves the throat open.** It only stills the diaphragm, so a little air seeps in as the blood takes gas away. That's about 65 mL in a minute from a relaxed chest.
- **The room is closed,** so that the count is exact. On a screen that's left on, calm breaths leave tips stale after about five days, and every sac after eight, until the page is reloaded. A clearing only brings in that same air.

### What's simplified

The resting lungs and the blood hold much less than a person's, so that a change shows in seconds. The blood's store of carbon dioxide is smaller than a real one too. Tubes have no resistance, gas only mixes along them as air moves, and every sac gets the same blood. The blood takes a sac's fresh air and its old in proportion, though the fresh has more oxygen. Nobody gasps or faints. The dots follow the amounts of gas, but aren't themselves counted.

The foot of hemoglobin's curve is a straight line, where the real one is S-shaped. Blood that's under 40% full shows up to 9 points fuller than real blood would, which only a suffocating body reaches.

## The rules

A rule that's **proved** holds for an airway of any shape, as far as the functions that the page calls, such as `World.step`. It's only ever tested that a control calls the right function, and that the page prints and draws the answer correctly.

### Gas and blood

These are proved:

- **Each gas is counted exactly,** in whole nanoliters. Room, airway, blood and body always add up to what there was at the start, except that the body burns oxygen into carbon dioxide, one for one, and counts what it burns. Nitrogen is counted too, though it isn't shown. Each line of the table has the count of the place that it names, and the totals are those of the start.
- **Gas crosses a sac's wall only toward the side with less of it,** which means a lower partial pressure, as rules/pressure.stet defines it. What a sac loses, its own blood gains, and the other way round. A difference of a tenth of a percent of an atmosphere moves some gas each time. Neither gas, taken by itself, crosses past the balance, except by one nanoliter in a sac that has shrunk to under two fifths of its resting size.
- **Each time the blood moves on,** a sac keeps fifteen sixteenths of its blood, and gets more only from what's coming back from the body. The body burns what its activity needs, or all that it has, and a busier body needs more.
- **No air passes a pinch.** Neither a breath nor a clearing changes the air in any tube or sac behind one. The blood still trades oxygen and carbon dioxide with the sacs there, but it changes no tube and moves no nitrogen.
- **A close-up's molecules go the way that their gas did,** and one sets out whenever a molecule's worth has crossed that sac's wall.

These are only tested:

- Air does move through open tubes, a cell at a time. Shallow breaths leave the far tips stale, and the same air in deeper breaths doesn't.
- Blood does go round, is shared evenly among the sacs, and leaves the body in balance with it. The pressures are like a real person's, and the body needs 240, 540 or 1,260 mL of oxygen a minute.
- A rhythm pulls the diaphragm by the liters that the panel says, to about 1%. The air that comes in can differ by more, as the blood takes gas or gives it.
- A close-up has the right number of molecules. The dots stop flowing behind a pinch, and no breath is shown at a pinched windpipe.

### Following a breath

A breath's fresh air is what has come from the room since it began, less any pushed back out. All other air is old, however rich in oxygen. These are proved:

- **Fresh air is counted exactly.** What came in is what's in the tubes, plus what's in the sacs or taken by their blood. None is negative, no cell has more fresh air than air, and none passes a pinch. The three figures are whole milliliters that add up, and each is within one of its count. A sac is reached if at least 1% of its air is fresh. Beginning a breath moves no gas.
- **"Fresh air to the sacs" is the shown breath's figure for the sacs, times the rate,** unless it's a dash or zero. It comes only from a breath that's labeled as a whole one at the present rate and depth.
- **Keeping a breath or removing a row leaves the other rows as they were,** in order. There are six at most, and none is too long for the bars' scale.

These are only tested:

- **A breath begins** when the diaphragm starts down, and is measured where it turns back up. The count follows the air that really moved. The figures follow a breath that a hand draws or holds, and otherwise are those of the last finished one.
- **By hand,** a rise of under 50 mL doesn't end a breath, and a pull of under 50 mL isn't reported. A breath that wavers is measured at its deepest, or later if more has come in by then. Once it's let go it counts as finished, so it can be kept during a pause. But a hand that takes it again before it has risen 50 mL goes on with it.
- **"Fresh air to the sacs" is a dash** by hand, and after each change of rate or depth until a breath is labeled as whole. A rate or depth of zero gives 0.0 at once, until a hand takes a breath.
- **"Show this breath"** paints the fresh air and dims the old. A tube is as bright as its air is fresh, but every sac that's reached is plainly marked, however little it got. What's left turns old as the next breath begins.
- **"Keep this breath"** adds the last finished breath to the rows, which a reload clears. A row never changes. It says "By hand" if a hand moved or held the breath. It says "Mixed" if the rate or depth changed during it, or if a change just before made it only part of a breath. Neither has liters a minute.

### Clearing the air

These are proved:

- **Each tube and sac keeps exactly as much air as it had.** The blood, the body, the diaphragm, the rhythm, the activity, the pinches and the rings stay as they are.
- **A clearing isn't a breath.** Straight after one, no air anywhere counts as fresh, and a breath begins with only the room's air counted so. The last finished breath is the same as before, and its figures are the ones that are up.

These are only tested:

- **A clearing trades the air in each open tube and sac with the room,** at once, even during a pause, so that it's like the room's. It leaves the kept rows and the zoom alone. Nothing is painted until the next breath begins.
- **A breath that's still being drawn is dropped,** and the rest of it isn't reported. One that a hand or the keyboard has just let go is finished, and can still be kept.
- **A hand's next pull begins a new breath,** even if it never let go. A pull that's under way at the clearing is the rest of the dropped breath, until the hand stops, turns back or lets go.

### Taps and drags

These rules hold for a mouse, a finger and the crosshair, at any zoom and however full the chest. A tube runs from one fork to the next. These are proved:

- **A pinch stays until it's let go.** A tap changes one tube's pinch at most, "Let all go" leaves none, and neither time nor a drag changes any.
- **A tap doesn't change the wrong pinch.** Unless it's on that pinch's fingers, a tap on a ring or its number changes no pinch, and a tap on a tube of 4 sacs or more changes none on a different tube.
- **A press goes to what the faint fingers would show** at that place and moment.

It's only tested that the outlines which those go by are what's drawn, that a tube ends at its forks, and that a tap is told from a drag. These are only tested too:

- **A tap goes to what's drawn under it as it goes down.** A pinch's fingers come first, then a ring with its inside and its number, and then a tube. Where tubes overlap, it's the one that the point is deepest inside. A tap on none of those goes to the nearest within 10 pixels on the screen, or else does nothing.
- **A tube can be pinched if it feeds 4 sacs or more.** The finer ones are drawn behind the sacs, and a tap on one is like a tap on a sac. About 20 small tubes lie wholly under wider ones, so a tap there goes to the wider.
- **A tap on a pinch's own tube lets it go,** within 10 pixels of its fingers or on its very cell.
- **A tap that goes to a ring moves it** to the sac that was tapped, but a tap on its number changes nothing. A number fades while a pinch's fingers are under it.
- **A drag moves a ring** if it begins on its number or within 10 pixels of it, even on a tube. The crosshair can't tell a drag from a tap, so on a tube it pinches.
- **The diaphragm** is taken on or just under its muscle, or near its handle. That comes before a near miss, unless it's very close to a ring. It follows a drag, and stays held while the pointer or the key holds it.
- **Faint fingers are drawn where a click would pinch,** and keep up as the chest or the picture moves. They follow the mouse or the crosshair, whichever was used last.
- **The keyboard can do what a mouse can,** but it lets the diaphragm go on its way to a button.

### The page as a whole

It's proved that **the world doesn't panic** as it runs, for five billion years. Nor does it in pinching, clearing, dragging or zooming, or in counting the table's gas, the stale sacs and a breath's milliliters. That leaves out starting up, drawing, the panel itself, liters a minute, kept rows, and the code that takes in the pointer and the keys. It doesn't rule out a hang or running out of memory.

The compiler checks **who can change what.** Only a tap, "Pinch a branch" and "Let all go" can change a pinch. Only a step of time and "Clear the air" can move gas, so showing or keeping a breath moves none. Only a step of time can begin a breath, and nothing starts again with a new person.

A few things are **checked as it runs,** and would panic. At the start, the airway has to be a tree with sacs, with little enough gas for every sum to fit. At each pinch or move of the pointer, its cell or ring has to exist.

These are only tested:

- The picture and a breath's figures are seen together in a window of 1160 by 600, and of 390 by 844. At 1160 by 600, so are the rhythm's controls, the count of stale sacs and "Clear the air", even with six rows kept.
- The three lines under each close-up can be read whole, without zooming, in any window of at least 320 by 568 or 667 by 375.
- The warning of too little air stays up from one breath to the next.
- Volumes and the number of dots stay in bounds through random moves and a minute's choking, and random clicks don't make the page panic.

## The code

`stet prove` proves the rules, and `stet test` runs the tests. Those that draw need Chromium. The code is in site/src.

- **The model:** rules/ counts the gas, anatomy/ grows the airway, and world.stet puts them together.
- **Breaths:** meter.stet tells one from the next, and figures.stet says where it went.
- **Input:** pointer.stet and keyboard.stet take in events, hand.stet acts on them, and targets.stet says what a tap is on.
- **The page:** session.stet holds its state, display.stet runs its frames, scene/ draws them, and app.stet lays it out.

A file's tests are beside it, under its name. app.tests looks at the picture, and lesson.tests, taps.tests, input.tests and clearing.tests each follow one subject through the page. The tests share what's in helpers/.

Some code looks like a copy, and has to stay apart, since one checks the other. That goes for rules/pressure.stet and the formulas in rules/wall.stet, each spec function and the code that it judges, the plain rule in targets.tests and targets.stet, and `tube_gap` and `Tube.locate`.

The page uses Stet's look, icons, data table and gestures, and the rules and buttons of extra/zoomable. It leaves out the `Zoomable` frame, since the GPU redraws the scene at each scale and a drag may be meant for the diaphragm. It also leaves out widgets/shortcuts, since its keys belong to the picture and the crosshair, and one is held and not pressed, and widgets/tabs, since its buttons choose settings and not panels.
