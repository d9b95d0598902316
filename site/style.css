@import "stet/look";
@palette { color: #8f2c3a; gray: warm }

:root {
  --font-sans: "Iowan Old Style", "Palatino Linotype", Palatino, Georgia, "Liberation Serif", serif;
  --font-heading: var(--font-sans);
  --font-size: 16px;
  --ink: #3d2d22;
  --faded-ink: #66523f;
  --cream: #f3ebd9;
  --rule: #c4b391;
}

.plate { display: grid; grid-template: auto minmax(14rem, 1fr) auto / minmax(0, 1fr); height: 100dvh; color: var(--ink); background: #e3d7bf; }
main { position: relative; container-type: size; overflow: hidden; }
canvas { position: absolute; inset: 0; width: 100%; height: 100%; touch-action: none; }
.apology { position: absolute; inset: 40% 1rem auto; text-align: center; }

/* The bars above and below the picture. */
.plate > header, .plate > footer { display: flex; flex-wrap: wrap; align-items: center; gap: 0.3rem 1rem; padding: 0.4rem 1rem; background: var(--cream); }
.plate > header { border-bottom: 1px solid var(--rule); }
.plate > footer { justify-content: center; border-top: 1px solid var(--rule); padding-bottom: 0.6rem; }
h1 { flex: 1; margin: 0; font-size: 1.45rem; font-style: italic; font-weight: 500; white-space: nowrap; }

.group { display: grid; justify-items: center; gap: 0.1rem; }
.group small { color: var(--faded-ink); font-size: 0.68rem; letter-spacing: 0.14em; text-transform: uppercase; }
.segmented { background: #e3d7bf; }
.segmented button { color: var(--ink); }
.segmented button[aria-pressed="true"] { color: var(--cream); background: #5a2433; }
.segmented svg { width: 1.25rem; height: 1.25rem; }
.segmented svg:not([fill]) { fill: currentColor; }

.swatch { flex: none; width: 1.3rem; height: 1.3rem; border-radius: 50%; box-shadow: 0 0 0 1.5px var(--cream); }
.swatch-black { background: #1b1a22; }
.swatch-rust { background: #96481c; }
.swatch-red { background: #cb2416; }
.swatch-gold { background: #eeab14; }
.swatch-green { background: #0c7a4f; }
.swatch-blue { background: #1559bf; }
.swatch-white { background: #fffdf6; }
