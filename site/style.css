@import "stet/look";

@palette { color: #38d4ff; gray: cool }

/* src/scene/paint.stet has the same colors. */
:root {
  --font-size: 14px;
  --spacing: 3.5px;
  --oxygen: #38d4ff;
  --carbon-dioxide: #ffb330;
  --blood: #ff5c68;
  --fresh: #ff6bf3;
}

html, body { margin: 0; height: 100%; overflow: hidden; }

main {
  display: grid;
  grid-template: "panel picture" 100dvh / 360px minmax(0, 1fr);
  background: #0b1122;
  font-variant-numeric: tabular-nums;
}

.picture { grid-area: picture; position: relative; overflow: hidden; container-type: size; }
.picture > .alert { position: absolute; inset: 1rem 1rem auto; }
.zoom { position: absolute; inset: 0 auto auto 0; width: 122px; height: 48px; }

canvas { display: block; width: 100%; height: 100%; touch-action: none; outline-offset: -3px; }
canvas.can-grip { cursor: grab; }
canvas.can-pinch { cursor: pointer; }
canvas.gripping { cursor: grabbing; }

.crosshair {
  position: absolute;
  inset: -13px auto auto -13px;
  width: 26px;
  height: 26px;
  color: white;
  background:
    linear-gradient(currentColor 0 0) center / 2px 100% no-repeat,
    linear-gradient(currentColor 0 0) center / 100% 2px no-repeat;
  border-radius: 50%;
  outline: 2px solid;
  outline-offset: 0;
  filter: drop-shadow(0 0 1px black) drop-shadow(0 0 2px black);
}

.crosshair.gripping { color: yellow; }

#crosshair-keys {
  position: absolute;
  inset: 8px 8px auto 130px;
  width: fit-content;
  padding: 4px 10px;
  font-size: 12px;
  color: #f6ecdf;
  background: #080c18;
  border-radius: 6px;
}

.crosshair, #crosshair-keys { pointer-events: none; }
.crosshair:not(:focus) { opacity: 0; }
.crosshair:not(:focus) + #crosshair-keys { display: none; }

.oxygen { color: var(--oxygen); }
.carbon-dioxide { color: var(--carbon-dioxide); }
.blood { color: var(--blood); }
.spent-blood { color: #6c3fad; }

.labels p {
  position: absolute;
  inset: 0 auto auto 0;
  display: grid;
  translate: -50%;
  will-change: transform;
  font-size: clamp(10px, 1.8cqmin, 20px);
  line-height: 1.35;
  color: #9fb0d8;
  text-align: center;
  text-shadow: 0 0 4px #050812, 0 0 8px #050812;
  white-space: nowrap;
  pointer-events: none;
  user-select: none;
}

.labels b { color: #f6ecdf; font-weight: 600; }

/* src/outlines.stet has a number's size too, so that a tap can find it. */
.labels strong {
  width: 1.35em;
  font-size: 1.3em;
  color: #080c18;
  text-shadow: none;
  background: #f6ecdf;
  border-radius: 50%;
  box-shadow: 0 0 0 1.5px #080c18;
}

/* A pinch's fingers take a tap before a number does, so they have to show through it. */
.labels strong.covered { opacity: 0.4; }

.panel {
  grid-area: panel;
  display: flex;
  flex-direction: column;
  gap: clamp(12px, 10vh - 52px, 34px);
  padding: 16px 20px;
  overflow-y: auto;
  contain: strict;
  background: #080c18;
  border-right: 1px solid #1c2540;
}

.panel h1 { font: 600 25px/1.2 Georgia, "Iowan Old Style", serif; }
.panel h2 { font-size: 13px; font-weight: 600; color: var(--muted-foreground); }
.panel section { display: grid; grid-template-columns: minmax(0, 1fr); gap: 7px; }

.choices { display: flex; gap: 5px; }
.choices button { flex: auto; padding-inline: 6px; font-size: 12.5px; background: #18213a; }
.choices button:hover { background: #243154; }
.choices button[aria-pressed="true"] { color: #04121c; background: var(--oxygen); }

.slider { grid-template-columns: 44px 1fr 92px; align-items: center; gap: 8px; font-size: 13px; }
.slider input { grid-column: auto; min-width: 0; min-height: 20px; height: 20px; }
.slider span { text-align: right; font-variant-numeric: tabular-nums; }

.story { min-height: 4.35em; font-size: 13.5px; line-height: 1.45; color: #c5cfe8; }

/* The first column fits the longest count, so that the button stays still as it changes. */
.panel .vitals { grid-template-columns: 112px auto 1fr; align-items: end; gap: 4px; }
.vitals dl { display: block; margin: 0; }
.vitals dl:last-child { text-align: right; }
.vitals dd { white-space: nowrap; }
:is(.vitals, .breath) dt, .axis { font-size: 12px; color: var(--muted-foreground); }
:is(.vitals, .breath) dd { margin: 0; font-size: 22px; font-weight: 600; line-height: 1.2; }
:is(.vitals, .breath) small { font-size: 12px; font-weight: 400; color: var(--muted-foreground); }

.panel .breath { gap: 4px; }
.breath dl { display: grid; grid-template-columns: auto auto; gap: 3px 0; margin: 0; }
.breath dl > :nth-child(even) { text-align: right; }
.breath dl > :only-child { grid-column: span 2; display: flex; align-items: baseline; justify-content: space-between; }
.breath dl > :only-child dt { font-size: 13px; font-weight: 600; }
.breath dd { font-size: 19px; }

.in-tubes { color: #b4bfdc; }
.in-sacs { color: var(--fresh); }
.breath-bar { display: flex; height: 12px; overflow: hidden; background: #18213a; border-radius: 3px; }
.breath-bar div { background: currentColor; }

.breath-actions { display: flex; align-items: center; justify-content: space-between; }
.breath-actions label { font-size: 13px; }

.kept { --row-background: transparent; }
.kept :is(th, td) { height: 21px; padding: 0 0 0 4px; font-size: 11.5px; line-height: 1.3; color: #c5cfe8; }
.kept td { padding-block: 6px; vertical-align: top; }
.kept td:nth-child(1) { padding-right: 4px; white-space: nowrap; }
.kept td:nth-child(2) { width: 100%; }
.kept p { margin: 0; }
.kept b { color: white; font-weight: 600; }
.kept .breath-bar { height: 9px; margin-block: 3px; }

.bands { display: flex; align-items: end; gap: 2px; height: clamp(50px, 30vh - 140px, 150px); background: #0e1528; }
.bands div { flex: 1; border-radius: 2px 2px 0 0; }
.axis { display: flex; justify-content: space-between; margin-top: -4px; }

.key { display: flex; flex-wrap: wrap; gap: 1px 14px; margin: 0; padding: 0; font-size: 12px; color: #c5cfe8; }
.key li { display: flex; align-items: center; gap: 6px; margin: 0; }
.key i { flex: none; width: 10px; height: 10px; background: currentColor; border-radius: 50%; }

.ledger { --row-background: transparent; }
.ledger :is(th, td) { height: 21px; padding: 0 7px; font-size: 12px; white-space: nowrap; }
.ledger :is(th, td):nth-child(2) { color: var(--oxygen); }
.ledger :is(th, td):nth-child(3) { color: var(--carbon-dioxide); }
.ledger tbody tr:last-child { font-weight: 700; }
.ledger .decimals { font-size: 10px; opacity: 0.7; }
.ledger small { font-size: 11.5px; line-height: 1.35; color: var(--muted-foreground); }

/* In a nearly square window, the panel would leave too little width for the close-ups' words. */
@media (max-width: 900px) and (orientation: portrait), (width < 667px) and (min-height: 568px) {
  main { grid-template: "picture" 66dvh "panel" 34dvh / minmax(0, 1fr); }
  .panel > :first-child, .breath { order: -1; }
  .panel { gap: 12px; padding-top: 12px; border-right: 0; border-top: 1px solid #1c2540; }
  .panel h1 { font-size: 19px; }
}
