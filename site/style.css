@import "stet/look";

@palette { color: #e9b13c }

:root {
  --font-heading: "Iowan Old Style", "Palatino Linotype", Palatino, Georgia, "Liberation Serif", serif;
  --radius: 10px;
  --cream: #fbf1dc;
  --gold: #ffd45e;
  --pink: #ff8fb2;
  --glass: rgb(14 18 40 / 0.78);
}

html, body { height: 100%; overflow: hidden; background: #141a30; }
main { position: fixed; inset: 0; color: var(--cream); background: none; }
canvas { position: absolute; inset: 0; width: 100%; height: 100%; }

.vignette {
  position: absolute;
  inset: 0;
  background: radial-gradient(transparent 55%, rgb(10 12 34 / 0.3));
  pointer-events: none;
}

h1, h2, h3 { font-family: var(--font-heading); font-weight: 500; }

button.primary {
  height: auto;
  padding: 0.75rem 1.5rem;
  border: none;
  border-radius: 2rem;
  background: var(--gold);
  color: #2a1c08;
  font-size: 1.05rem;
  font-weight: 600;
}

button.primary:hover { background: #ffe08c; }

/* Which layout a window gets. CSS can't name a media query, so `main` takes the layout's name here,
   and later rules ask for it, as in `@container short (width)`. The last shape that matches wins.
   The words and the paper sheets ask only whether it's `narrow`. */

main { container: var(--wide) / size; --wide: wide-keys; --upright: upright-keys; }
@media (any-pointer: coarse) { main { --wide: wide-touch; --upright: upright-touch; } }

@media (height <= 500px) { main { container-name: short; } }
@media (height > 500px) and (width < 800px) { main { container-name: var(--upright); } }
@media (orientation: portrait), (width < 560px) { main { container-name: var(--upright) narrow; } }

/* The title, each dusk and the ending. */

.story {
  position: absolute;
  inset: 0 auto 0 0;
  display: flex;
  flex-direction: column;
  align-items: start;
  justify-content: safe center;
  gap: 1.15rem;
  width: min(44rem, 64%);
  padding: 2rem 9rem 2rem clamp(1.5rem, 5vw, 4.5rem);
  overflow-y: auto;
  background: linear-gradient(90deg, rgb(14 18 40 / 0.92), var(--glass) 72%, transparent);
  font-size: 1rem;
  animation: appear 0.6s;
}

.story > * { flex: none; margin: 0; }
.story > :last-child { margin-top: 0.5rem; }
.story h1 { font-size: clamp(2.2rem, min(6vw, 9vh), 4.4rem); line-height: 1; text-wrap: balance; }
.lead { font: italic 1.35rem / 1.35 var(--font-heading); }

.eyebrow {
  color: var(--gold);
  font-size: 0.8rem;
  letter-spacing: 0.16em;
  text-transform: uppercase;
}

.shortage { color: #6fe3d6; }
.cast { display: grid; gap: 0.6rem; padding: 0; list-style: none; }
.cast li { margin: 0; padding-left: 0.75rem; border-left: 4px solid; }
.cast em { color: var(--pink); }

.tally { display: grid; grid-template-columns: repeat(5, auto); gap: 0.4rem min(1.1rem, 2.5vw); }
.tally :not(.sum) + .sum { grid-column: 1; }
.tally dt { color: #c3c9dc; font-size: 0.75rem; }
.tally dd { margin: 0; font: min(1.2rem, 4.6vw) / 1.2 var(--font-heading); }
.tally .sum dd { color: var(--gold); }

.keys { display: grid; grid-template-columns: auto 1fr; gap: 0.55rem 1rem; font-size: 0.9rem; }
.keys dt { color: #c3c9dc; white-space: nowrap; }
.keys dd { margin: 0; }
.keys kbd { border: 1px solid #fff4; background: #fff2; color: var(--cream); }

dialog { background: #1a2040; color: var(--cream); }

.paused { width: min(34rem, 94vw); }
.paused h2 { font-size: 2rem; }
.paused .keys { grid-template-columns: 7.2rem 1fr; margin-block: 1.25rem; }

@keyframes appear { from { opacity: 0; } }

@media (orientation: portrait) {
  .story {
    inset: auto 0 0;
    gap: 0.8rem;
    width: auto;
    max-height: 100%;
    padding: 4rem 1.25rem 1.5rem;
    background: linear-gradient(transparent, var(--glass) 4.5rem, rgb(14 18 40 / 0.95));
    font-size: 0.92rem;
  }

  .lead { font-size: 1.15rem; }
}

/* A later summer's dusk can have much more to say. */
@media (height <= 720px) and (orientation: landscape) {
  .story.crowded { gap: 0.6rem; padding-block: 0.75rem; }
}

@media (height <= 500px) and (orientation: landscape) {
  .story { gap: 0.5rem; padding-block: 0.75rem; padding-right: 6rem; font-size: 0.85rem; }
  .lead { font-size: 1.05rem; }
  .keys { gap: 0.2rem 0.7rem; font-size: 0.8rem; }
  .story.crowded { gap: 0.35rem; width: min(52rem, 94%); }
  .crowded .cast { gap: 0.3rem; }
}

@container narrow (orientation: landscape) {
  .story, .story.crowded { width: 100%; padding-inline: 1.25rem; background: var(--glass); }
}

/* What's shown during a night. */

.hud {
  position: absolute;
  inset: 0;
  display: grid;
  gap: 0.5rem;
  align-items: start;
  pointer-events: none;
  user-select: none;
  -webkit-user-select: none;
}

.clearing { grid-area: clearing; align-self: stretch; }

.glass {
  border: 1px solid #ffffff1c;
  border-radius: 14px;
  background: var(--glass);
  color: var(--cream);
}

.hud header {
  grid-area: night;
  justify-self: start;
  display: flex;
  gap: 0.9rem;
  align-items: center;
  padding: 0.5rem 0.9rem;
}

.tools { grid-area: tools; justify-self: end; display: flex; gap: 0.4rem; pointer-events: auto; }
.tools button { width: 2.6rem; height: 2.6rem; }

.coach {
  grid-area: coach;
  margin: 0;
  padding: 0.6rem 1.1rem;
  font: italic 1.25rem / 1.25 var(--font-heading);
}

.eggs { width: 4.8rem; fill: #f0e2c4; stroke: #8a7458; }
.eggs .lost { fill: none; stroke-dasharray: 2 2; }

.fox-panel {
  grid-area: fox;
  display: grid;
  grid-template-columns: 4.6rem 7.2rem 1fr;
  gap: 0.5rem;
  align-items: center;
  padding: 0.4rem 0.9rem 0.4rem 0.5rem;
  animation: appear 0.3s;
}

.fox-panel h2 { margin: 0; font-size: 1.35rem; line-height: 1.1; }
.fox-panel p { margin: 0; font-size: 0.8rem; white-space: nowrap; }

.meters {
  display: grid;
  grid-template-columns: auto 1fr;
  gap: 0.2rem 0.5rem;
  align-items: center;
  font-size: 0.72rem;
  white-space: nowrap;
}

/* The meters close up to make room for this, so that the panel keeps its size. */
.meters:has(.countdown) { row-gap: 0; line-height: 1.3; }
.countdown { grid-column: 1 / -1; color: var(--gold); font-variant-numeric: tabular-nums; }
.countdown strong { font-size: 0.9rem; line-height: 1; }

.meter { height: 0.5rem; overflow: hidden; border-radius: 1rem; background: #fff2; }
.meter div { height: 100%; }

.face { overflow: visible; }
.ear { transform-origin: -18px -8px; transition: transform 0.12s; }
.ears-round .left { transform: rotate(-50deg); }
.ears-bird .ear { transform: rotate(8deg) scale(1.08); }
.ears-nest .ear { transform: rotate(-62deg); }
.ears-fish .ear { transform: rotate(-25deg); }
.ears-home .ear { transform: rotate(-35deg) scale(0.9, 0.6); }

/* Controls for fingers. */

.hud > * { position: relative; }
.hud > .pad { position: absolute; inset: 0; pointer-events: auto; touch-action: none; }

.stick, .knob {
  position: absolute;
  border-radius: 50%;
  translate: -50% -50%;
  pointer-events: none;
}

.stick { width: 110px; height: 110px; border: 2px solid #fff5; }
.knob { width: 46px; height: 46px; background: #fff6; }
.thumb-buttons, .for-touch { display: none; }

.thumb-buttons button {
  width: 4rem;
  height: 4rem;
  padding: 0;
  border-radius: 50%;
  pointer-events: auto;
  touch-action: none;
}

.thumb-buttons .wing { width: 5.6rem; height: 5.6rem; border: 2px solid var(--gold); }
.thumb-buttons [aria-pressed=true] { background: var(--gold); color: #2a1c08; }

@media (pointer: coarse) {
  .for-keys { display: none; }
  .for-touch { display: block; }
}

@media (any-pointer: coarse) {
  .thumb-buttons { place-self: end; display: flex; gap: 0.7rem; align-items: end; }
  .fox-panel { align-self: end; }
}

/* The night's five layouts, of which a window gets just one. In each, the fox's row has its
   height before his panel comes, so that his arrival doesn't jog the view. */

@container wide-keys (width) {
  .hud {
    grid-template:
      "night . tools" auto
      "clearing clearing clearing" minmax(3rem, 1fr)
      "fox coach coach" minmax(5.2rem, auto)
      / 24rem 1fr auto;
    padding: 0.9rem;
  }

  .coach { place-self: end start; }
}

@container wide-touch (width) {
  .hud {
    grid-template:
      "night . tools" auto
      "clearing clearing clearing" minmax(3rem, 1fr)
      "fox coach thumbs" auto
      / 24rem 1fr auto;
    padding: 0.9rem;
  }

  .coach { place-self: end start; }
  .thumb-buttons { grid-area: thumbs; }
}

/* A short window has the advice at the top, by touch or by keys. */
@container short (width) {
  .hud {
    grid-template:
      "night coach tools" auto
      "clearing clearing clearing" minmax(3rem, 1fr)
      "fox fox ." minmax(5.2rem, auto)
      / auto 1fr auto;
    padding: 0.5rem;
  }

  .coach { place-self: start center; font-size: 0.95rem; }
  .fox-panel { width: 24rem; scale: 0.8; transform-origin: bottom left; }
  .thumb-buttons { grid-area: 3 / 1 / 4 / -1; }
}

/* An upright one gives the advice a row of its own. */
@container upright-keys (width) {
  .hud {
    grid-template:
      "night tools" auto
      "clearing clearing" minmax(3rem, 1fr)
      "coach coach" auto
      "fox fox" minmax(5rem, auto)
      / 1fr auto;
    padding: 0.6rem;
  }

  .coach { place-self: end center; font-size: 1rem; text-align: center; }
}

/* By touch that row is at the top, and the fox's panel shares his with the buttons. */
@container upright-touch (width) {
  .hud {
    grid-template:
      "night tools" auto
      "coach coach" auto
      "clearing clearing" minmax(3rem, 1fr)
      "fox fox" auto
      / 1fr auto;
    gap: 0.3rem;
    padding: 0.6rem;
  }

  .coach { place-self: end center; padding: 0.3rem 0.6rem; font-size: 0.9rem; text-align: center; }
  .thumb-buttons { grid-area: fox; }

  .fox-panel {
    grid-template-columns: 2.6rem 1fr;
    row-gap: 0;
    width: calc(100% - 10.8rem);
    padding-right: 0.5rem;
  }

  .fox-panel .face { grid-row: span 2; }
  .fox-panel :is(small, h2) { display: none; }
  .meters { row-gap: 0; }
}

/* On the smallest phones the panels close up, but each stays where its layout put it. */

@media (width < 380px) {
  .hud header { gap: 0.5rem; padding-inline: 0.6rem; }
}

@container upright-keys (width < 380px) {
  .fox-panel { grid-template-columns: 2.6rem 7.2rem 1fr; padding-right: 0.5rem; }
}

/* Beside the buttons, the meters need the panel's whole width. */
@container upright-touch (width < 390px) {
  .fox-panel { grid-template-columns: 2rem 1fr; }
  .fox-panel .face { grid-row: auto; }
  .fox-panel p { line-height: 1.1; white-space: normal; }
  .meters { grid-column: 1 / -1; line-height: 1.3; }
}

/* The paper that the dawn's report and the scrapes are both on. */

.dawn, .picker {
  --ink: #3b3128;
  position: absolute;
  inset: 0;
  display: grid;
  gap: 0.6rem 1rem;
  width: min(96vw, 100rem);
  margin: auto;
  padding: 1.25rem 1.5rem;
  border-radius: 6px;
  outline: none;
  background: #fbf4e2;
  box-shadow: 0 1rem 3rem #3b201080;
  color: var(--ink);
  animation: appear 0.8s;
}

:is(.dawn, .picker) h1 { margin: 0; line-height: 1; }
:is(.dawn, .picker) hgroup { display: grid; gap: 0; margin: 0; }
:is(.dawn, .picker) .eyebrow { color: #8a5a00; line-height: 1; }
.dawn p, .dawn figure, .picker p { margin: 0; }

/* The dawn's report. */

.dawn {
  grid-template: "header onward" auto "tabs tabs" auto "panel panel" minmax(0, 1fr) / minmax(0, 1fr) auto;
  height: min(94vh, 42vw + 11rem, 54rem);
}

.dawn > header {
  grid-area: header;
  display: flex;
  flex-wrap: wrap;
  gap: 0.2rem 1.2rem;
  align-items: center;
}

.dawn h1 { font-size: 2.8rem; }
.overtaken { flex-basis: 100%; color: #a3204a; font-size: 0.9rem; font-weight: 600; }
.dawn > button { grid-area: onward; align-self: center; }
.dawn [role=tablist] { grid-area: tabs; }

.dawn [role=tabpanel] {
  grid-area: panel;
  display: grid;
  grid-template-columns: minmax(17.5rem, 1fr) minmax(0, 18.5rem);
  gap: 1.25rem;
  align-items: start;
  margin: 0;
  padding: 0;
  overflow-y: auto;
}

.dawn figure {
  position: sticky;
  top: 0;
  display: grid;
  gap: 0.6rem;
  justify-self: center;
  container-type: inline-size;
  width: min(100%, max(22rem, 181vh - 29rem));
}

.replay {
  display: grid;
  grid-template-columns: 6.5rem minmax(0, 1fr);
  gap: 0.75rem;
  align-items: center;
  padding-right: 7.25rem;
}

.replay input { width: 100%; }

/* The zoom buttons hang below the map, at the end of the replay's row. */
.dawn .zoomable-buttons { inset: calc(100% + 0.7rem) 0 auto auto; }

/* Fingers can pinch, so they get a longer slider instead. */
@media (pointer: coarse) {
  .dawn .zoomable-buttons { display: none; }
  .replay { padding-right: 0; }
}

.stories { display: grid; gap: 1rem; font-size: 0.88rem; }
.stories h2 { display: flex; gap: 0.4rem; align-items: end; margin: 0 0 0.2rem; font-size: 1.4rem; }
.stories .face { width: 2.4rem; }
.stories ol { display: grid; gap: 0.25rem; margin: 0.4rem 0 0; padding: 0; }

.stories li {
  display: grid;
  grid-template-columns: 1.8rem 1fr auto;
  gap: 0.45rem;
  align-items: center;
  margin: 0;
}

.map { display: block; width: 100%; text-anchor: middle; }
.map .paper { fill: #f3e8cc; }
.map .stipple { stroke: #d5c6a2; stroke-width: 4; stroke-linecap: round; }
.map .dunes { fill: #dfdcae; stroke: #a9a677; stroke-width: 2; }
.map .marram { fill: none; stroke: #a9a677; stroke-width: 2; }
.map .sea { fill: #8fb9c450; stroke: #7ba3ae; stroke-width: 2; }
.map .boulder { fill: #d8ceb8; stroke: #998e78; stroke-width: 0.5; stroke-linejoin: round; }
.map .scent { fill: #c42a5b14; stroke: #c42a5b40; stroke-width: 2; stroke-dasharray: 10 10; }
.map .nest { fill: #fffaf0; stroke: var(--ink); stroke-width: 2; }
.map .nest circle { fill: #c9b48c; }
.hollow { fill: none; stroke: var(--ink); stroke-width: 1.5; stroke-dasharray: 3 2; vector-effect: non-scaling-stroke; }
.map .leader { stroke: var(--ink); stroke-width: 0.75; vector-effect: non-scaling-stroke; }
.map .name { fill: var(--ink); font: italic 40px var(--font-heading); }

/* Sizes on the map shrink with it. These keep a name above 11 pixels, down to a width of 280. */
@container (width < 600px) {
  .map .name { font-size: 82px; }
}

.counters { stroke: var(--ink); stroke-linejoin: round; }
.pin, .pin-lines { stroke: var(--ink); stroke-width: 2.5; }
.pin-head path { stroke: var(--ink); stroke-width: 1; vector-effect: non-scaling-stroke; }
.pin .spot { fill: var(--ink); }
.pin-head text { fill: #1d130c; stroke: none; font: bold 29px var(--font-sans); text-anchor: middle; }

.trail { fill: none; stroke-linecap: round; stroke-linejoin: round; }

/* His lines are pale enough for hers to show on any of them. */
.trail.fox { stroke-opacity: 0.7; }
.trail.course-home { stroke-opacity: 0.4; }
.pose-limping, .pose-sound { stroke: #12324d; }
.pose-flying { stroke: #1670c0; }

.legend {
  display: flex;
  flex-wrap: wrap;
  gap: 0.2rem 0.8rem;
  margin: 0;
  padding: 0;
  font-size: 0.75rem;
}

.legend li { display: flex; gap: 0.25rem; align-items: center; margin: 0; }
.legend svg { width: 1.6rem; }

@media (height <= 500px) {
  .dawn { row-gap: 0.3rem; padding: 0.5rem 1rem; }
  .dawn h1 { font-size: 1.8rem; }
  .dawn > button.primary { padding-block: 0.3rem; }
}

@media (orientation: portrait) {
  .dawn {
    grid-template: "header" auto "tabs" auto "panel" minmax(0, 1fr) "onward" auto / minmax(0, 1fr);
    height: 96%;
    padding: 1rem 0.75rem;
  }
}

@container narrow (width) {
  .dawn [role=tabpanel] { grid-template-columns: minmax(0, 1fr); align-content: start; }
  .dawn figure { position: static; }
}

/* Picking a scrape. */

.picker {
  grid-template:
    "beach title" auto "beach outlook" minmax(3rem, 1fr) "beach buttons" auto / minmax(0, 1fr) 15.5rem;
  height: min(94vh, max(52vw - 8rem, 26rem), 44rem);
  overflow-y: auto;
}

.picker > hgroup { grid-area: title; }
.picker h1 { font-size: 2.2rem; }
.picker > .row { grid-area: buttons; }
.picker button.primary:disabled { opacity: 0.5; }

/* The scrapes shrink with the beach, so in a short window the sheet scrolls instead. */
.picker .beach {
  grid-area: beach;
  position: relative;
  place-self: safe center;
  width: min(100%, max(160vh, 17.5rem));
}

.picker .beach input {
  position: absolute;
  width: min(2.75rem, 13%);
  height: auto;
  aspect-ratio: 1;
  margin: 0;
  border: 2px solid var(--ink);
  border-radius: 50%;
  outline-color: var(--ink);
  background: var(--gold);
  translate: -50% -50%;
  appearance: none;
  cursor: pointer;
  -webkit-tap-highlight-color: transparent;
}

.picker .beach input:checked { background: radial-gradient(var(--ink) 38%, var(--gold) 42%); }
.outlook { grid-area: outlook; overflow-y: auto; font-size: 0.9rem; }
.winds { display: grid; gap: 0.3rem; margin: 0.6rem 0 0; padding: 0; }
.winds li { display: flex; gap: 0.5rem; align-items: center; margin: 0; }
.winds .arrow { display: flex; color: #c42a5b; }

@media (height <= 500px) {
  .picker { row-gap: 0.4rem; padding: 0.75rem 1rem; }
  .picker h1 { font-size: 1.8rem; }
  .outlook { font-size: 0.85rem; }
  .winds { gap: 0.1rem; }
}

@container narrow (width) {
  .picker {
    grid-template: "title" auto "beach" auto "outlook" minmax(0, 1fr) "buttons" auto / minmax(0, 1fr);
    height: fit-content;
    max-height: 96%;
    padding: 1rem 0.75rem;
  }
}

@container narrow (height <= 450px) {
  .picker { grid-template-rows: repeat(4, max-content); }
}
