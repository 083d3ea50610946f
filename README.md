# One Breath at a Time

A pair of lungs for a biology class, drawn in the browser by WebGPU. An airway branches out to 2,620 sacs, each wrapped in blood. Oxygen is blue and carbon dioxide is amber, and the blood turns from violet to red as it takes oxygen on.

- **Drag the diaphragm** down, or focus the picture and hold the down arrow, and watch fresh air move in cell by cell.
- **Change the rhythm.** Calm, shallow and deep breathing all move eight liters a minute. But the tubes hold about 150 mL, so a 200 mL breath turns back before the far tips, and they go stale.
- **Follow a breath.** The panel says how much of it reached the sacs. Show it in the picture, in magenta, or keep a few to compare.
- **Clear the air** to start a trial from clean lungs, and watch which tips go stale first.
- **Tap a tube** to pinch it shut, and tap the pinch to let go.
- **Drag a ring** to any sac to see gas crossing its wall, or zoom in by the wheel or two fingers. A line joins each ring to its close-up, or on a phone, a number.
- **Make the body run,** and find a way of breathing that keeps up.

With a keyboard, Tab past the picture to a crosshair. The arrows move it, and push a zoomed picture along at its edges. Enter or Space taps a tube, takes hold of a ring or the diaphragm, or lets go.

To run it:

    stet run --watch    # serves it at http://127.0.0.1:8080
    stet prove          # proves the rules
    stet test           # runs the tests, of which those that draw need Chromium

## Taps and drags

One rule holds for a mouse, a finger and the crosshair, at any zoom and however full the chest.

- **A tap goes to what's drawn under it as it goes down.** A pinch's fingers come first, then a ring with its inside and its number, and then a tube. Where tubes overlap, it's the one that the point is deepest inside.
- **A tube can be pinched if it feeds 4 sacs or more.** The finer ones are drawn behind the sacs, and a tap on one is like a tap on a sac. About 20 small tubes lie wholly under wider ones, so a tap there goes to the wider.
- **A tap on none of those goes to the nearest within 10 pixels** on the screen, or else does nothing. A tap that goes to a ring moves it to the sac that was tapped.
- **A tap on a pinch's own tube lets it go,** within 10 pixels of its fingers or on its very cell. A tube runs from one fork to the next.
- **A drag that begins within 10 pixels of a ring moves the ring,** even from a tube. So does dragging its number, though tapping that changes nothing. A number fades while a pinch's fingers are under it. The crosshair can't tell a drag from a tap, so on a tube it pinches.
- **The diaphragm** is taken on or just under its muscle, or near its handle. That comes before a near miss, unless it's very close to a ring.
- **Faint fingers show where a click would pinch,** and keep up as the chest or the picture moves. They follow the mouse or the crosshair, whichever was used last.

## Following a breath

A breath begins when the diaphragm starts down, and is measured where it turns back up. Its fresh air is what has come from the room since it began, less any pushed back out. All other air is old, however rich in oxygen.

- **The figures** split what came in between the tubes and the sacs, in whole mL that add up. What the blood has taken counts for the sacs. A sac is reached if at least 1% of its air is fresh. They follow a breath that a hand draws or holds, and otherwise are those of the last finished one.
- **By hand,** a rise of under 50 mL doesn't end a breath, and a pull of under 50 mL isn't reported. A breath that wavers is measured at its deepest, or later if more has come in by then. Once it's let go it counts as finished, so that it can be kept during a pause, but a hand that takes it again before it has risen 50 mL goes on with it.
- **Fresh air to the sacs** is the sacs' figure times the rate. It's a dash by hand, and after each change of rate or depth until a whole breath has been taken. A rate or depth of zero gives 0.0 at once, until a hand takes a breath.
- **"Show this breath"** paints the fresh air and dims the old. A tube is as bright as its air is fresh, but every sac that's reached is plainly marked, however little it got. What's left turns old as the next breath begins.
- **"Keep this breath"** adds the last finished breath to a list of up to six, which a reload clears. A row never changes. It says "By hand" if a hand moved or held the breath, and "Mixed" if the rate or depth changed during it, or if a change just before it made it only part of a breath. Neither has liters a minute.

Measuring, showing and keeping breaths moves no gas.

## Clearing the air

"Clear the air" swaps the air in the tubes and the sacs for the room's, at once, even during a pause. Each keeps exactly as much air as it had. The blood, the body, the kept rows and all that the pupil has set stay as they are.

- **It stops at a pinch,** since no air may pass one. The tubes and sacs beyond keep the air that they had, so to clear them too, press "Let all go" first.
- **The old air goes to the room,** and the new comes from it, so the table's totals don't change.
- **It doesn't refill a sac that has shrunk** behind a pinch. So letting go, clearing and pinching again, all in a pause, leaves the sac smaller each time, until air is given time to flow in.
- **It isn't a breath.** Its air counts as old, and so does all that was painted, even behind a pinch. Nothing is painted again until the next breath begins.
- **A breath that's still being drawn is dropped,** and the rest of it isn't reported. The last finished breath stays up and can be kept, and that includes one that a hand has just let go.
- **A hand's next pull begins a new breath,** even if it never let go. A pull that's under way at the clearing is the rest of the dropped breath, until the hand stops, turns back or lets go. The crosshair and the down arrow let go when the focus moves to the button, so their breath is finished and not dropped.

## What could surprise a teacher

- **A clearing stops at a pinch,** and the page doesn't say so. To rerun a pinch trial from clean lungs, let go, clear, and pinch again.
- **The first breaths after a clearing read oddly,** since the blood swells or shrinks the new air. A runner's 200 mL breaths can read from 188 to 225 mL.
- **A breath that a clearing dropped outlasts "Hold".** The next rhythm's first breath may count as the rest of it, and go unpainted and unreported.
- **The words above the controls outlast a clearing during a pause,** so "would be gasping" can stay up beside no stale sacs.
- **Air that was trapped has to leave first.** Let go of a pinch on a full chest, and a shallow breath or two can read 0 mL.
- **A second finger does nothing while the first holds the diaphragm,** and the keyboard lets the diaphragm go on its way to a button. So letting a pinch go, or clearing, during a held breath takes a pointer and the keyboard together.
- **Green isn't in the key.** It's air that's about to go stale, with 10 to 11% oxygen.

## The rules

Gas is counted in whole nanoliters, in site/src/rules. The rules below are **proved** for an airway of any shape, up to the functions that the page calls, such as `World.step` and `World.clear_air`. For all of them, it's only tested that a control calls the right function, and that the page prints and draws the answer correctly.

- **Each gas is counted exactly.** Room, airway, blood and body always add up to what there was at the start, except that the body burns oxygen into carbon dioxide, one for one, and counts what it burns. Nitrogen is counted too, though the page doesn't show it. Each line of the table has the count of the place that it names, and the totals are those of the start.
- **Gas crosses a sac's wall only toward the side with less of it.** "Less" means a lower partial pressure, as rules/pressure.stet defines it. That those pressures are like a real person's is only tested.
  - What a sac loses, its own blood gains, and the other way round. Each time the blood moves on, a sac keeps fifteen sixteenths of its blood, and gets more only from what's coming back from the body.
  - A difference of a tenth of a percent of an atmosphere moves some gas each time.
  - Neither gas, taken by itself, crosses past the balance, except by one nanoliter in a sac that has shrunk to under two fifths of its resting size.
- **No air passes a pinch.** Neither a breath nor a clearing changes the air in any tube or sac behind one. The blood still trades oxygen and carbon dioxide with the sacs there, but it changes no tube and moves no nitrogen. That the dots in those tubes stop flowing is only tested.
- **A breath's fresh air is counted exactly.** What's counted as having come in is what's in the tubes, plus what's in the sacs or taken by their blood. None is negative, no cell has more fresh air than air, and none passes a pinch. The three figures add up, and each is within a milliliter of its count. The sacs reached are those with at least 1%. It's only tested that the count follows the air that really moved, and that a breath begins and is measured at the right moments.
- **"Fresh air to the sacs" is the shown breath's figure for the sacs, times the rate,** and comes only from a breath that's labeled as a whole one at the present rate and depth. The labeling, and when it's a dash or zero instead, are only tested.
- **Beginning a breath moves no gas.**
- **A clearing changes no tube's or sac's amount of air, and no gas in the blood or the body.** Nor does it change the diaphragm, the rhythm, the activity, the pinches or the rings. That it does fill each open tube and sac with air like the room's is only tested.
- **A clearing's air is old.** Straight after one, no air counts as a breath's, and a breath begins with only the room's air counted as fresh. The last finished breath is the same as before, and its figures are the ones that are up. That the rest of a dropped breath goes unreported is only tested.
- **Keeping a breath or removing a row leaves the other rows as they were,** in order. There are six at most, and none is too long for the bars' scale.
- **A pinch stays until it's let go.** A tap changes one tube's pinch at most, "Let all go" leaves none, and neither time nor a drag changes any. Telling a tap from a drag is only tested.
- **A tap doesn't change the wrong pinch.** Unless it's on that pinch's fingers, a tap on a ring or its number changes no pinch, and a tap on a tube of 4 sacs or more changes none on a different tube. That goes by the outlines in targets.stet. It's only tested that they're what is drawn, that a tube ends at its forks, and that a tap does pinch the right one.
- **A press goes to what the faint fingers would show at that place and moment.** That they're drawn there, and keep up with a still pointer, is only tested.
- **A close-up's molecules go the way that their gas did,** and one sets out whenever a molecule's worth has crossed that sac's wall. Their exact number is only tested.
- **A busier body needs more oxygen.** Each time the blood moves on, the body burns what its activity needs, or all that it has. That this comes to 240, 540 or 1,260 mL a minute is only tested.
- **The world doesn't panic** as it runs, for five billion years. Nor does it in pinching, clearing, dragging or zooming, or in counting the table's gas, the stale sacs and a breath's milliliters. That leaves out starting up, drawing, the panel itself, liters a minute, kept rows, and the code that takes in the pointer and the keys. It doesn't rule out a hang or running out of memory.

The compiler also checks who can change what. On the page, only a tap, "Pinch a branch" and "Let all go" can change a pinch. Only a step of time and "Clear the air" can move gas, only a step of time can begin a breath, and nothing starts again with a new person.

These are **checked as it runs**, and would panic: once at the start, that the airway is a tree with sacs, and that there's little enough gas for every sum to fit; and at each pinch or move of the pointer, that its cell or ring exists.

These are **only tested**:

- Air does move through open tubes, and comes in a cell at a time. Blood does go round, is shared evenly among the sacs, and leaves the body in balance with it.
- Shallow breaths leave the far tips stale, and the same air in deeper breaths doesn't.
- A drag moves the diaphragm, which stays held while the pointer or the key holds it. A rhythm pulls it by the liters that the panel says, to about 1%. The air that comes in can differ by more, as the blood takes gas or gives it, most of all just after a clearing.
- Taps and drags go where "Taps and drags" says, and give the figures of the owner's cases. site/src/hand.tests holds taps on and around every tube to a plain version of that rule, on three screens and in an empty chest and a full one.
- The keyboard can do what a mouse can, except hold the diaphragm while a button is pressed.
- Breaths begin, end and are labeled as "Following a breath" says, with the figures that the owner's eight cases give. One fixed lesson ends with the same gas table as before breaths were followed, to the nanoliter.
- A clearing gives the figures of the owner's seven cases, shows during a pause, and leaves the kept rows and the zoom alone.
- The picture and a breath's figures are seen together at 1160 by 600 and at 390 by 844. At 1160 by 600, so are the rhythm's controls, the count of stale sacs and "Clear the air", even with six rows kept.
- The three lines under each close-up can be read whole, without zooming, in any window of at least 320 by 568 or 667 by 375.
- The warning of too little air stays up from one breath to the next.
- The figures and the picture show what the rules hold, and no breath is shown at a pinched windpipe. site/src/app.tests reads the page's text and pixels.
- Volumes and the number of dots stay in bounds through random moves and a minute's choking, and random clicks don't make the page panic.

## What's simplified

The resting lungs and the blood hold much less than a person's, so that a change shows in seconds. The blood's store of carbon dioxide is smaller than a real one too. Tubes have no resistance, gas only mixes along them as air moves, and every sac gets the same blood. The blood takes a sac's fresh air and its old in proportion, though the fresh has more oxygen. Nobody gasps or faints. The dots follow the amounts of gas, but aren't themselves counted.

It has three limits by choice:

- **The room is closed,** so that the count is exact. On a screen that's left on, calm breaths leave tips stale after about five days, and every sac after eight, until the page is reloaded. A clearing only brings in that same air.
- **"Hold" leaves the throat open.** It only stills the diaphragm, so a little air seeps in as the blood takes gas away: about 65 mL in a minute from a relaxed chest.
- **The foot of hemoglobin's curve is a straight line,** where the real one is S-shaped. Blood that's under 40% full shows up to 9 points fuller than real blood would, which only a suffocating body reaches.

## The code

In site/src, rules/ has the counting and its claims, anatomy/ grows the airway, and scene/ draws. meter.stet tells one breath from the next, and figures.stet says where one went. world.stet puts them together, targets.stet says what a tap is on, session.stet holds the page's state, and app.stet is the page.

The page uses Stet's look, icons, data table and gestures, and the rules and buttons of extra/zoomable. It leaves out the `Zoomable` frame, since the GPU redraws the scene at each scale and a drag may be meant for the diaphragm. It also leaves out widgets/shortcuts, since its keys belong to the picture and the crosshair, and one is held and not pressed, and widgets/tabs, since its buttons choose settings and not panels.
