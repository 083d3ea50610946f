# One Breath at a Time

A pair of lungs for a biology class, drawn in the browser by WebGPU. An airway branches out to 2,620 sacs, each wrapped in blood. Oxygen is blue and carbon dioxide is amber, and the blood turns from violet to red as it takes oxygen on.

- **Drag the diaphragm** down, or focus the picture and hold the down arrow, and watch fresh air move in cell by cell.
- **Change the rhythm.** Calm, shallow and deep breathing all move eight liters a minute. But the tubes hold about 150 mL, so a 200 mL breath turns back before the far tips, and they go stale.
- **Tap a tube** to pinch it shut, and tap again to let go.
- **Drag a ring** to any sac to see gas crossing its wall, or zoom in by the wheel or two fingers.
- **Make the body run,** and find a way of breathing that keeps up.

With a keyboard, Tab past the picture to a crosshair. The arrows move it, and push a zoomed picture along at its edges. Enter or Space taps a tube, takes hold of a ring or the diaphragm, or lets go.

To run it:

    stet run --watch    # serves it at http://127.0.0.1:8080
    stet prove          # proves the rules
    stet test           # runs the tests, of which those that draw need Chromium

## The rules

Gas is counted in whole nanoliters, in site/src/rules. These are **proved**, for a tree of any shape, and up to `World.step`, which is what the page calls:

- **Each gas is counted exactly.** Room, airway, blood and body always add up to what there was at the start, except that the body burns oxygen into carbon dioxide, one for one, and counts what it burns. Nitrogen is counted too, though the page doesn't show it. Each line of the table has the count of the place that it names, and the totals are those of the start. Printing them is only tested.
- **Gas crosses a sac's wall only toward the side with less of it.** What a sac loses, its own blood gains, and the other way round. That blood is fifteen sixteenths of what was there at the last flow, topped up from what's coming back from the body. "Less" means a lower partial pressure, and at each flow, a difference of a tenth of a percent of an atmosphere moves some gas. rules/pressure.stet defines those pressures apart from the code, and blood with less of a gas always has the lower one. That hemoglobin's curve there is like a real person's is only tested, and only from 75% full. The scale for carbon dioxide is the model's own.
- **No air passes a pinch.** A breath changes nothing in any cell that has a pinch between it and the room. The blood still trades oxygen and carbon dioxide with the sacs there, but it changes no tube and moves no nitrogen.
- **A pinch stays until it's let go.** A tap changes the pinch of the tube that the pointer is over and no other, "Let all go" leaves none, and neither time nor a drag changes any. Finding the tube under the pointer is only tested.
- **A close-up's molecules go the way that their gas did,** and one sets out whenever a molecule's worth has crossed that sac's wall. Their exact number, their paths and their colors are only tested.
- **A busier body needs more oxygen,** and a body burns what it's asked to, or all that it has. That this comes to 240, 540 or 1,260 mL a minute is only tested.
- **A world that's left running doesn't panic** in its steps, until its count of them overflows in five billion years. Nor does it in pinching, dragging, or working out the table's counts, the panel's figures and the cells' readings. That leaves out starting up, zooming, drawing, the views and session.stet, and it doesn't rule out a hang or running out of memory.

The compiler checks that on the page, only a tap and the two buttons can set a pinch, and only `World.step` can move gas.

These are **checked as it runs**, and would panic: once at the start, that the airway is a tree with sacs, and that there's little enough gas for every sum to fit; and at each pinch or move of the pointer, that its cell or ring exists.

These are **only tested**:

- Air does move through open tubes, a cell at a time. Blood does go round, is shared evenly among the sacs, and leaves the body in balance with it.
- Shallow breaths leave the far tips stale, and the same air in deeper breaths doesn't.
- A gas that crosses a wall never overshoots the balance.
- A drag moves the diaphragm.
- The figures and the picture show what the rules hold, and no breath is shown at a pinched windpipe. site/src/app.tests reads the page's text and pixels.
- Volumes and the number of dots stay in bounds through random moves and a minute's choking, and random clicks don't make the page panic.

## What's simplified

The resting lungs and the blood hold much less than a person's, so that a change shows in seconds. Tubes have no resistance, gas doesn't diffuse along them, and every sac gets the same blood. Nobody gasps or faints. The dots follow the amounts of gas, but aren't themselves counted.

## The code

In site/src, rules/ has the counting and its claims, anatomy/ grows the airway, and scene/ draws. world.stet puts them together, session.stet holds the page's state, and app.stet is the page.

The page uses Stet's look, icons, data table and gestures, and the rules and buttons of extra/zoomable. It leaves out the `Zoomable` frame, since the GPU redraws the scene at each scale and a drag may be meant for the diaphragm. It also leaves out widgets/shortcuts, since its one key is held and not pressed, and widgets/tabs, since its buttons choose settings and not panels.
