# One Breath at a Time

A pair of lungs for a biology class, drawn in the browser by WebGPU. An airway branches out to 2,620 sacs, each wrapped in blood. Oxygen is blue and carbon dioxide is amber, and the blood turns from violet to red as it takes oxygen on.

- **Drag the diaphragm** down, or focus the picture and hold the down arrow, and watch fresh air move in cell by cell.
- **Change the rhythm.** Calm, shallow and deep breathing all move eight liters a minute. But the tubes hold about 150 mL, so a 200 mL breath turns back before the far tips, and they go stale.
- **Tap a tube** to pinch it shut, and tap again to let go.
- **Drag a ring** to any sac to see gas crossing its wall, or zoom in by the wheel or two fingers.
- **Make the body run,** and find a way of breathing that keeps up.

To run it:

    stet run --watch    # serves it at http://127.0.0.1:8080
    stet prove          # proves the rules
    stet test           # runs the tests, of which those that draw need Chromium

## The rules

Gas is counted in whole nanoliters, in site/src/rules. These are **proved**, for a tree of any shape and for every call that returns:

- **Each gas is counted exactly.** Room, airway, blood and body always add up to what there was at the start, except that the body burns oxygen into carbon dioxide, one for one, and counts what it burns. It burns what it needs, or all that it has. Nitrogen is counted too, though the page doesn't show it.
- **Gas crosses a sac's wall only toward the side with less of it.** What a sac loses, its own blood gains, and the other way round. "Less" means a lower partial pressure, and a difference of a tenth of a percent of an atmosphere always moves some gas. The proof takes the formulas for those pressures, in wall.stet, as given.
- **No air passes a pinch.** A breath changes nothing in any cell that has a pinch between it and the room. The blood still trades oxygen and carbon dioxide with the sacs there, but it changes no tube and moves no nitrogen.

These are **only tested**:

- Air does move through open tubes, a cell at a time, and blood does go round.
- Shallow breaths leave the far tips stale, and the same air in deeper breaths doesn't.
- A gas that crosses a wall never overshoots the balance.
- A tap pinches the tube under it, and a drag moves the diaphragm.
- The table, the figures and the picture show what the rules hold. site/src/app.tests reads their text and pixels.

Nothing proves that the program can't panic.

## What's simplified

The resting lungs and the blood hold much less than a person's, so that a change shows in seconds. Tubes have no resistance, gas doesn't diffuse along them, and every sac gets the same blood. Nobody gasps or faints. The dots follow the amounts of gas, but aren't themselves counted.

## The code

In site/src, rules/ has the counting and its claims, anatomy/ grows the airway, and scene/ draws. world.stet puts them together, session.stet holds the page's state, and app.stet is the page.

The page uses Stet's look, icons, data table and gestures, and the rules and buttons of extra/zoomable. It leaves out the `Zoomable` frame, since the GPU redraws the scene at each scale and a drag may be meant for the diaphragm. It also leaves out widgets/shortcuts, since its one key is held and not pressed, and widgets/tabs, since its buttons choose settings and not panels.
