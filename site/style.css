@import "stet/look";

@palette { color: #a3481f; gray: warm }

:root {
  --font-heading: Georgia, "Liberation Serif", serif;
  --ink: #2b1d14;
  --paper: #f7eeda;
  --thread: #fff3d6;
  --amber: #ffc247;
  --rule: #d9c6a0;
}

/* The frame */

.page {
  display: grid;
  grid-template: auto auto minmax(0, 1fr) / minmax(0, 1fr);
  height: 100dvh;
  color: var(--ink);
  background: var(--paper);
}

.page > header {
  display: flex;
  align-items: center;
  gap: 0.4rem;
  padding: 0.8rem 1.2rem;
  color: var(--thread);
  background: #4a2b18;
  outline: 1.5px dashed #c59a63;
  outline-offset: -6px;
}

.notices { padding: 0.4rem 1.2rem; text-align: center; background: #ffe3a3 }
.notices p { margin: 0 }

.page hgroup { display: flex; align-items: baseline; gap: 1rem; margin: 0 auto 0 0 }
.page hgroup h1 { margin: 0; font-size: 1.55rem }
.page hgroup p { margin: 0; font: italic 1rem var(--font-heading); color: #e3c79c }

canvas { display: block; width: 100%; height: 100% }

aside { padding: 1rem; overflow-y: auto }
aside h2 { margin: 1.2rem 0 0.5rem; font: 700 1.2rem var(--font-heading) }
aside > h2:first-child { margin-top: 0 }

/* The workshop */

.workshop {
  display: grid;
  grid-template: minmax(0, 1fr) / 13.5rem minmax(0, 1fr) 18rem;
}

.stage {
  position: relative;
  display: grid;
  grid-template: auto minmax(0, 1fr) auto / minmax(0, 1fr);
  background:
    radial-gradient(ellipse at 45% 42%, #ffffff14, #00000059),
    linear-gradient(#ffffff12 1px, transparent 0) center / 40px 40px,
    linear-gradient(90deg, #ffffff12 1px, transparent 0) center / 40px 40px,
    #2f6b63;
}

.mat { cursor: crosshair; touch-action: none }

.first-tip {
  position: absolute;
  inset: 4rem 1rem auto;
  margin: 0;
  font: italic 1.15rem var(--font-heading);
  text-align: center;
  color: #d6f0ff;
  pointer-events: none;
}

.advice {
  display: grid;
  place-items: center;
  height: 3.2rem;
  margin: 0;
  padding: 0 0.8rem;
  line-height: 1.25;
  text-align: center;
  color: var(--thread);
  background: #00000047;
}

.advice.refused { background: #8f2c1d }
.advice.shaking { color: white; background: #c23a24 }

@media (prefers-reduced-motion: no-preference) {
  .shaking + .mat { animation: shake 0.13s 3 }
}

@keyframes shake {
  25% { translate: -4px }
  75% { translate: 4px }
}

.greeting {
  width: fit-content;
  margin: 0 auto 0.3rem;
  padding: 0.25rem 0.9rem;
  font: italic 1.05rem var(--font-heading);
  background: var(--paper);
  border-radius: 0.7rem;
}

.offer {
  display: flex;
  flex-wrap: wrap;
  align-items: center;
  justify-content: end;
  gap: 0.4rem 0.5rem;
  margin: 0 0.6rem 0.2rem;
  padding: 0.5rem 0.7rem;
  background: var(--paper);
  border-radius: 0.7rem;
}

.stage:has(.offer) .first-tip { display: none }
.offer p { flex: 1 1 16rem; margin: 0; line-height: 1.3 }
.offer button { height: 2.7rem; min-width: 6rem }

.controls {
  display: flex;
  justify-content: space-between;
  padding: 0.4rem 1rem 0.9rem;
}

.controls.centered, .controls .row { justify-content: center }
.controls button { height: 2.7rem; min-width: 2.7rem }
.controls .act { min-width: 7rem }

.act {
  padding-inline: 1.2rem;
  font-size: 1.05rem;
  font-weight: 700;
  color: var(--ink);
  background: var(--amber);
  border-color: transparent;
}

/* The toolbox */

.scraps { display: grid; grid-template-columns: 1fr 1fr; gap: 0.5rem }

.tile {
  display: grid;
  justify-items: center;
  justify-content: stretch;
  gap: 0;
  padding: 0.5rem 0.2rem;
  text-align: center;
  background: #fffaf0;
  border: 2px solid var(--rule);
  border-radius: 0.7rem;
}

.tile:hover { border-color: var(--primary) }
.tile[aria-pressed="true"] { background: #ffe3a3; border-color: var(--primary) }
.scraps svg { width: 3.2rem; height: 3.2rem }

.dyes { display: flex; flex-wrap: wrap; gap: 0.55rem }
.dyes button { width: 2rem; height: 2rem; border: 1px solid #0006; border-radius: 50% }
.dyes [aria-pressed="true"] { box-shadow: 0 0 0 2px var(--paper), 0 0 0 4px var(--primary) }

.tools { display: grid; gap: 0.4rem }
.tools .tile { grid-template-columns: 2.8rem 1fr; justify-items: start; padding: 0.3rem 0 }
.tools svg { grid-row: span 2; place-self: center; width: 1.4rem; height: 1.4rem }
.tile small { color: #6d5743 }

/* The ledger */

.ledger h2 { display: flex; justify-content: space-between; align-items: baseline }
.ledger h2 span { font: 600 0.95rem var(--font-sans); color: var(--primary-text) }
.ledger progress { width: 100% }

.note { margin: 0.5rem 0; font-size: 0.85rem; line-height: 1.4; color: #5f4a38 }

.plan { font-size: 0.95rem; color: var(--ink) }

.pair { display: grid; grid-template-columns: 1fr 1fr; gap: 0.5rem }
.rounder { width: 100% }
.pair button, .rounder, .offer button:not(.act), .quiet, dialog footer button:not(.act) { background: #fffaf0; border: 1px solid var(--rule) }

.checks { display: grid; gap: 0.3rem; margin: 0; padding: 0 }
.checks li { position: relative; display: flex; align-items: center; gap: 0.5rem; margin: 0 }
.checks svg { flex: none }
.checks .met { font-weight: 600; color: #2c6b34 }

.sum {
  display: flex;
  justify-content: space-evenly;
  margin: 0.5rem 0 0;
  padding: 0.4rem;
  font-size: 1.3rem;
  background: #fffaf0;
  border: 1.5px dashed var(--rule);
  border-radius: 0.6rem;
}

.sum span { display: grid; text-align: center }
.sum small { font-size: 0.75rem }

/* The pump and the street */

.outing { display: grid; grid-template: minmax(0, 1fr) / minmax(0, 1fr) 18rem }
.outing .quiet { width: 100%; margin-top: 1.2rem }

.outing .controls { align-items: center; gap: 0.8rem }
.lump-switch { display: flex; align-items: center; gap: 0.5rem; margin: 0; min-height: 2.7rem; line-height: 1.1; color: var(--thread) }

.lump-key { display: flex; align-items: center; gap: 0.6rem; font-size: 0.85rem }
.lump-key b { display: block; font-size: 1rem }
.shades { display: flex; width: min(12rem, 36vw); height: 1rem; border: 1px solid var(--thread) }
.shades span { flex: 1 }

.stage.street { background: #d6bf9d }
.street .advice { background: #24504b }

.figure { margin: 0; font: 700 2.8rem / 1 var(--font-heading); color: var(--primary-text) }
.figure small { font-size: 1.1rem }
.title { margin: 0.2rem 0 0; font: italic 1.2rem var(--font-heading) }

.stars { display: flex; gap: 0.15rem; margin: 0.6rem 0 0; color: #b98a3c }
.stars svg { width: 1.8rem; height: 1.8rem; stroke-width: 1.3 }
.stars .earned { fill: var(--amber) }

/* Dialogs */

.page > header button { color: inherit; background: #ffffff1a; border-color: transparent }
.page > header button:hover { background: #ffffff33 }

dialog { color: var(--ink); background: var(--paper) }
dialog h2 { font: 700 1.3rem var(--font-heading) }
dialog footer { align-items: center }
dialog footer .note { flex: 1 }
dialog .answer { min-height: 1lh; margin: 0.5rem 0 0; font-weight: 600 }

/* It can't be seen, and is as wide as a fingertip. */
.cover { position: fixed; z-index: 1; width: 3rem; height: 3rem; translate: -50% -50%; touch-action: none }

.wide-dialog { width: min(47rem, 94vw); max-width: none }
.first-scraps { grid-template-columns: repeat(auto-fit, minmax(8rem, 1fr)) }

.gallery { display: grid; grid-template-columns: repeat(auto-fill, minmax(7.5rem, 1fr)); gap: 0.5rem }
.gallery canvas { width: 6rem; height: 6rem }

dl.shortcuts { display: grid; grid-template-columns: repeat(auto-fill, minmax(12rem, 1fr)); column-gap: 2rem }
dialog li { margin-bottom: 0.5rem }
dialog h2:focus-visible { outline: none }

.kept, .unfinished { position: relative; display: grid }
:is(.kept, .unfinished) .icon { position: absolute; top: 2px; right: 2px; width: 1.6rem; min-height: 1.6rem; padding: 0; background: none }
.unfinished .tile { align-content: start }

/* Smaller screens */

@media (max-width: 66rem) {
  .page hgroup p { display: none }
}

/* The mat and the toolbox share the first screenful, and the ledger is below them. */
@media (max-width: 56rem) {
  .page { height: auto; min-height: 100dvh }
  .page > header { gap: 0.25rem; padding: 0.7rem 0.9rem }
  .page > header button { padding-inline: 0.55rem }
  .page hgroup h1 { font-size: 1.05rem; line-height: 1 }

  .workshop, .outing { display: flex; flex-direction: column }
  .stage { order: -1; height: max(20rem, 100dvh - 16rem) }
  .stage:has(.offer) { height: max(26rem, 100dvh - 9rem) }
  .first-tip { top: 3.6rem; font-size: 0.9rem }
  .controls { padding-inline: 0.6rem; --gap: 0.4rem }

  .toolbox { display: grid; gap: 0.6rem; padding: 0.6rem }
  .toolbox h2, .toolbox small { display: none }
  .toolbox .scraps, .tools { grid-template-columns: none; grid-auto-flow: column; grid-auto-columns: 1fr }
  .toolbox .scraps svg { width: 2.2rem; height: 2.2rem }
  .tools .tile { align-items: center; padding-block: 0.5rem }
  .tools svg { grid-row: auto }
  .dyes { justify-content: space-evenly }
}
