@import "stet/look";
@palette { color: #8f2c3a; gray: warm }

:root {
  --font-sans: "Iowan Old Style", "Palatino Linotype", Palatino, Georgia, "Liberation Serif", serif;
  --font-heading: var(--font-sans);
  --font-size: 16px;
  --ink: #3d2d22;
  --faded-ink: #66523f;
  --cream: #f3ebd9;
  --rule: #c4b391;
}

.plate { display: grid; grid-template: auto minmax(14rem, 1fr) auto / minmax(0, 1fr); height: 100dvh; color: var(--ink); background: #e3d7bf; }
main { position: relative; container-type: size; overflow: clip; }
canvas { position: absolute; inset: 0; width: 100%; height: 100%; touch-action: none; }
canvas.pointing { cursor: crosshair; }
.apology { position: absolute; inset: 40% 1rem auto; text-align: center; }

/* The bars above and below the picture. */
.plate > header, .plate > footer { display: flex; flex-wrap: wrap; align-items: center; gap: 0.3rem 1rem; padding: 0.4rem 1rem; background: var(--cream); }
.plate > header { column-gap: 0.5rem; border-bottom: 1px solid var(--rule); }
.plate > footer { justify-content: center; border-top: 1px solid var(--rule); padding-bottom: 0.6rem; }
h1 { flex: 1; margin: 0; font-size: 1.45rem; font-style: italic; font-weight: 500; white-space: nowrap; }

.group { display: grid; justify-items: center; gap: 0.1rem; }
.group small { color: var(--faded-ink); font-size: 0.68rem; letter-spacing: 0.14em; text-transform: uppercase; }
.segmented { background: #e3d7bf; }
.segmented button { color: var(--ink); }
.segmented button[aria-pressed="true"] { color: var(--cream); background: #5a2433; }
.segmented button.icon { padding: 0; }
.segmented svg { width: 1.3rem; height: 1.3rem; fill: currentColor; }
.segmented .awaited { animation: beckon 0.7s ease-in-out infinite alternate; background: #eeab14; }
@keyframes beckon { to { box-shadow: 0 0 0.6rem 0.25rem #eeab14; } }

.swatch { flex: none; width: 1.3rem; height: 1.3rem; border-radius: 50%; box-shadow: 0 0 0 1.5px var(--cream); }
.swatch-black { background: #1b1a22; }
.swatch-rust { background: #96481c; }
.swatch-red { background: #cb2416; }
.swatch-gold { background: #eeab14; }
.swatch-green { background: #0c7a4f; }
.swatch-blue { background: #1559bf; }
.swatch-white { background: #fffdf6; }

.cluster { display: flex; align-items: center; }
.segmented.pace button { padding-inline: 0.35rem; font-size: 0.8rem; }

/* A rework's controls. Those for its moves have a row of their own, above the tools. */
.move-controls { display: flex; flex: 1 0 100%; flex-wrap: wrap; justify-content: center; gap: inherit; padding-bottom: 0.45rem; border-bottom: 1px solid #e3d7bf; }
.move-controls .segmented svg { width: 1.1rem; height: 1.1rem; fill: none; }
.move-controls .moment { align-self: center; width: 1.9em; min-height: 0; padding: 0; color: var(--ink); text-align: center; font-variant-numeric: lining-nums tabular-nums; }
.feather-controls { display: flex; align-items: center; gap: inherit; }
.plate > header .feather-controls > button { align-self: stretch; height: auto; }
.feather-controls label { display: flex; align-items: center; gap: 0.3em; margin: 0 0.2em; color: var(--ink); font-size: 1em; font-weight: 400; }

/* In the timeline, an em is a marker's width. Each height is set to the moments that it spans, and gains half an em at each end. */
.timeline { --ruler: repeating-linear-gradient(#66523f88 0 1px, transparent 1px calc(100% / 32.9)); }
.timeline > * { position: absolute; box-sizing: content-box; width: 1em; min-width: 0; min-height: 0; margin: -0.5em; border: 0; font-size: inherit; }
.timeline input { padding: 0.5em 0; writing-mode: vertical-lr; appearance: none; background: var(--ruler) center / 0.4em calc(100% - 1em) no-repeat, linear-gradient(var(--faded-ink) 0 0) center / 1px calc(100% - 1em) no-repeat; touch-action: none; cursor: ns-resize; }
.timeline input::-webkit-slider-runnable-track { margin: -0.5em 0; width: 1em; height: auto; background: none; }
.timeline input::-webkit-slider-thumb { appearance: none; box-sizing: border-box; width: 1em; height: 1em; margin: 0; border: 0.3em solid #5a2433; border-radius: 50%; background: #eba59b; box-shadow: 0 0 0 1.5px var(--cream); }
.timeline input::-moz-range-track { background: none; }
.timeline input::-moz-range-thumb { box-sizing: border-box; width: 1em; height: 1em; border: 0.3em solid #5a2433; border-radius: 50%; background: #eba59b; }
.marker { padding: 0.5em 0; border-radius: 0.5em; cursor: pointer; }
.marker span { position: absolute; inset: 0.07em; border-radius: inherit; color: #fffdf6; box-shadow: 0 0 0 1px var(--cream), 1px 2px 3px #3d2d2266; }
.marker :is(.swatch-white, .swatch-gold) { color: var(--ink); }
.marker svg { position: absolute; top: 0.13em; left: 0.13em; width: 0.6em; height: 0.6em; fill: currentColor; }
.marker[aria-pressed="true"] { z-index: 1; }
.marker[aria-pressed="true"] span { box-shadow: 0 0 0 0.09em var(--cream), 0 0 0 0.2em #b23a48; }

/* A feeding's marker is a diamond that's as full as the bird. */
.marker .meal { inset: 0.16em; rotate: 45deg; border: 1.5px solid #5a2433; border-radius: 0.1em; background: linear-gradient(-45deg, #b23a48 var(--fill), var(--cream) 0); }
.meal-hungry { --fill: 0%; }
.meal-lean { --fill: 38%; }
.meal-fed { --fill: 62%; }
.meal-feast { --fill: 100%; }

/* Captions grow and shrink with the picture. */
.caption { position: absolute; width: max-content; translate: -50% -50%; text-align: center; line-height: 1.25; font-size: clamp(12px, min(1.3cqw, 2.45cqh), 24px); pointer-events: none; }
.caption button { pointer-events: auto; }
.caption button.icon { width: 2rem; min-width: 0; height: 2rem; min-height: 0; padding: 0; }
.caption h2 { margin: 0; font-size: 0.74em; font-weight: 600; letter-spacing: 0.14em; text-transform: uppercase; }
.caption p { margin: 0; font-style: italic; color: var(--faded-ink); }
.caption .target { min-width: 8.6em; }
.caption .narration { max-width: min(43em, 94cqw); color: var(--ink); }
.narration button { margin-left: 0.8em; font-size: inherit; font-weight: 600; text-decoration: underline; }
.narration:has(.offers) { line-height: 1.15; }
.offers { white-space: nowrap; }
.offers button { line-height: inherit; }
.fan-line .link { position: relative; }
.fan-line .link::after { content: ""; position: absolute; inset: -0.55rem -0.4rem; }
.fan-line .narration { width: min(27em, 100cqw - 4.5rem); }
.own-offers { display: grid; grid-template-columns: minmax(max-content, 1fr) auto 1fr; column-gap: 1.3em; align-items: baseline; justify-items: start; }
.own-offers span { justify-self: end; }
.own-offers button { margin: 0; line-height: inherit; }
.caption .part { color: #f6d9c8; font-size: 0.82em; }
.caption .part.shaft { color: var(--faded-ink); writing-mode: vertical-rl; }

dialog.help { width: min(36rem, 94vw); color: var(--ink); background: var(--cream); }
.help h2 { outline: none; }
.help p, .help details { margin-block: 0.7rem; }

.toast .toast-dismiss { display: none; }

/* Where there's room, a notice lies over the fan, clear of the controls. */
@media (min-width: 901px) and (min-height: 451px) and (orientation: landscape) {
  .toasts { --toasts-inset: 3.5rem auto auto 1rem; }
}

@media (max-width: 900px), (max-height: 450px) {
  .roomy { display: none; }
}

@media (max-width: 700px), (max-height: 450px) {
  .plate > header, .plate > footer { justify-content: center; gap: 0.25rem 0.4rem; padding: 0.3rem 0.4rem; }
  .plate > header { column-gap: 0.2rem; }
  header button.icon { width: 1.8rem; min-width: 0; padding: 0; }
  h1 { font-size: 1rem; }
  .group small { display: none; }
  .segmented button { padding-inline: 0.5rem; font-size: 0.9rem; }
  .caption h2 { letter-spacing: 0.06em; }
  .caption button.icon { width: 1.5rem; }

  /* A rework's controls fit in one row of a phone that's upright, and share one on its side. */
  .move-controls { flex: none; column-gap: 0.25rem; padding: 0; border: 0; }
  .move-controls .segmented { background: #e9cfc2; }
  .move-controls .segmented button { min-width: clamp(1.7rem, 7.6vmin, 2.5rem); padding-inline: 0.2rem; font-size: 0.8rem; }
  .move-controls .moment, .feather-controls { font-size: 0.8rem; }
  .feather-controls button { min-width: 0; padding-inline: 0.4rem; font-size: 0.8rem; }
}

/* In a low window, the line under the ring has to stop short of the unrolled feather's quill. */
@media (max-height: 450px) {
  .caption .narration:has(.offers) { margin-right: 1.6em; letter-spacing: -0.02em; }
  .offers button { margin-left: 0.5em; }
}

/* A touch screen's buttons are bigger, and on the smallest they would crowd out the picture. */
@media (pointer: coarse) and (max-width: 820px) and (max-height: 620px) {
  .plate > header, .plate > footer { padding-block: 0.15rem; }
  .plate > :is(header, footer) button { height: 2rem; min-height: 0; }
  .plate > footer button.icon { width: 2rem; min-width: 0; }
}

/* A rework needs a row more, so its buttons are smaller on taller phones too. */
@media (pointer: coarse) and (max-width: 700px) and (max-height: 820px) {
  .reworking > header, .reworking > footer { padding-block: 0.15rem; }
  .reworking > :is(header, footer) button { height: 2rem; min-height: 0; }
  .reworking > footer button.icon { width: 2rem; min-width: 0; }
}

@media (max-width: 400px) {
  .reworking > footer button.icon { width: 1.85rem; min-width: 0; }
}
