@import "stet/look";
@palette { color: #e0a35c; gray: warm }

:root { --font-heading: "Iowan Old Style", Palatino, Georgia, serif; }
body { margin: 0; background: #140d09; }
main { display: grid; grid-template: minmax(13.5rem, 1fr) auto / minmax(0, 1fr); height: 100dvh; color: #f4e8d5; }

.stage { position: relative; overflow: hidden; }
.stage > * { position: absolute; margin: 0; }
.stage > :not(canvas) { pointer-events: none; user-select: none; }
.stage > .alert { inset: auto 1rem 1rem; }
canvas { inset: 0; width: 100%; height: 100%; touch-action: none; cursor: grab; }
canvas:active { cursor: grabbing; }
canvas.still { cursor: default; }
canvas:focus-visible { outline-offset: -2px; }

canvas:not(:focus-visible) ~ .for-keys { display: none; }
.ring { width: 1.2rem; height: 1.2rem; translate: -50% -50%; border: 2px solid #fff; border-radius: 50%; box-shadow: 0 0 0 2px #140d09; }
.ring.holding { border-color: #e0a35c; border-width: 4px; }
#keys { top: 0.5rem; right: 0.5rem; max-width: 14rem; padding: 0.2rem 0.5rem; font-size: 0.8rem; background: #140d09cc; }

.controls { display: flex; flex-wrap: wrap; align-items: end; justify-content: center; gap: 0.6rem clamp(0.8rem, 5vw - 2.4rem, 2rem); padding: 0.7rem; background: #140d09; }
.controls .row { --gap: 0.5rem; justify-content: center; }
.controls label { width: clamp(4rem, 8vw, 8rem); gap: 0; font-size: 0.8rem; white-space: nowrap; }
.controls label b { margin-left: 0.35rem; font-weight: 600; font-variant-numeric: tabular-nums; color: #e0a35c; }
.controls input { width: 100%; min-width: 0; }
.controls [aria-pressed="true"] { color: #1c110a; background: #f4e8d5; }
.pour { min-width: 4rem; }

/* Things that take turns in one place all keep their room, so that nothing else moves as they come and go. */
.in-one-place { display: grid; }
.in-one-place > * { grid-area: 1 / 1; }
.unseen { visibility: hidden; }

.look-back { display: flex; flex: 100%; flex-wrap: wrap; align-items: center; justify-content: center; gap: 0.3rem 1.5rem; }
.look-back label { display: flex; flex: 1 1 10rem; align-items: center; gap: 0.7rem; max-width: 35rem; }
.look-back .row { min-width: min(19rem, 100vw - 1.4rem); min-height: 2.25rem; }
.look-back p { place-self: center; margin: 0; color: #a9a290; font-size: 0.8rem; }

.bars-key { display: flex; flex-wrap: wrap; gap: 0 0.8rem; margin: 0; padding: 0; color: #dccfba; font-size: 0.8rem; list-style: none; }
.bars-key li { margin: 0; }
.bars-key li::before { content: ""; display: inline-block; width: 0.9rem; height: 0.3rem; margin-right: 0.3rem; border-radius: 1rem; background: var(--bar); vertical-align: middle; }
.bar-pour { --bar: #d9964a; }
.bar-stir { --bar: #b79cff; }
.bar-ice { --bar: #9fdcff; }
.bar-hand { --bar: #ff6b52; }
.bar-warm { --bar: #7ed987; }

/* Its width keeps the heading clear of the glass, which grows with the height of the window. */
.heading { position: absolute; z-index: 1; top: 1.6rem; left: 2vw; width: min(19rem, 47vw - 41vh); text-shadow: 0 1px 6px #000c; }
.heading h1 { margin: 0; font-size: clamp(1.1rem, 2.5vw, 2.1rem); font-style: italic; font-weight: 400; }
/* The four figures take 15em without their gaps, and shrink to keep to one line. They may come a little nearer to the glass. */
.heading dl { --room: calc(47vw - 41vh + 2rem); display: flex; gap: min(1.3rem, (var(--room) - 15em) / 3); margin: 0.8rem 0; font-size: min(1rem, var(--room) / 18); white-space: nowrap; }
.heading dt { color: #bfb39f; font-size: max(0.7em, 0.55rem); letter-spacing: clamp(0em, 1em - 0.55rem, 0.08em); text-transform: uppercase; }
.heading dd { margin: 0; font-size: 1.3em; font-variant-numeric: tabular-nums; }
.heading .last-try::after { content: ""; display: inline-block; width: 1.25em; margin-left: 0.4em; border-top: 3px dashed #ff5c9e; vertical-align: middle; }
.heading p { margin: 0; color: #dccfba; }
.heading .hint { margin-top: 0.6rem; color: #a9a290; font-size: 0.8rem; }
.heading [data-words]::before { content: attr(data-words); }
/* Over the scene, there's nothing under the heading to move, and spare room would only take presses. */
.heading .unseen { position: absolute; }

.beside { container-type: size; }
.beside p { position: absolute; margin: 0; font-size: 0.85rem; white-space: nowrap; text-shadow: 0 1px 4px #000; }
/* There's 16% of the drink's height above the counts' foot. They shrink until two lines fit in that, or one fits across the strip. */
.beside .key { bottom: 103%; display: flex; flex-wrap: wrap; gap: 0 1.4em; font-size: min(0.85rem, max(6.6cqh, 7cqw)); line-height: 1.2; }
/* The size is in pixels, since axis.stet leaves each time room by those. */
.beside .axis { top: 108%; width: 100%; height: 16px; color: #f4e8d5; font-size: 12px; line-height: 18px; font-variant-numeric: tabular-nums; }
.axis span { position: absolute; translate: -50%; }
.axis span::before { content: ""; position: absolute; top: -2px; left: calc(50% - 0.5px); width: 1px; height: 5px; background: #dccfba; }
.births::before { content: "✦ " / ""; color: #ffd23f; }
.mergers::before { content: ""; display: inline-block; width: 0.75em; height: 0.75em; margin-right: 0.4em; border: 2px solid #5fd4f0; border-radius: 50%; }

.scale { top: 101%; display: flex; justify-content: space-between; width: 100%; padding-top: 4px; line-height: 1.3; background: linear-gradient(90deg, var(--colors)) top / 100% 4px no-repeat; }
.scale.heat { --colors: #7fdcff, #1f3f9c, #54215e, #dd4a2c, #ffd985; }
.scale.currents { --colors: #1fb5b8, #100e1c, #f08a2c; }

/* In a narrow window there's no room beside the glass, so the heading goes above it. So it does in a small one that's a little wider, where the figures would be too small to read. */
@media (max-aspect-ratio: 5 / 4), (max-aspect-ratio: 3 / 2) and (max-width: calc(87vh + 21.5rem)) {
  main { grid-template-rows: auto minmax(16rem, 1fr) auto; }
  .heading { position: static; width: auto; padding: 0.7rem 1rem 0; background: #0c1517; }
  .heading h1 { font-size: 1.5rem; }
  .heading dl { --room: calc(100vw - 2rem); margin: 0.3rem 0; }
  .heading .unseen { position: static; }
  .look-back label { flex-basis: 14rem; }
  .bars-key { flex: 100%; order: -1; justify-content: end; margin-top: -0.4rem; }
}
