@import "stet/look";

@palette { color: #d9ae56; gray: cool }

:root {
  --font-heading: "Iowan Old Style", "Palatino Linotype", Georgia, "Liberation Serif", serif;
  --font-sans: -apple-system, "Segoe UI", Roboto, "Liberation Sans", sans-serif;
  --font-typed: "Courier New", "Liberation Mono", monospace;
  --brass: #d9ae56;
  --reply: #ffd34e;
  --time: #b592ff;
  --fits: #6fdca0;
  --clash: #ff8177;
  --short: #ffb85c;
  --chalk: #f1e8d2;
  --faint: #a9b8b6;
  --panel: #142528;
  --edge: #2f484c;
}

body {
  min-height: 100dvh;
  background: radial-gradient(ellipse at 50% 0, #1c3438, #0b1618 75%) fixed #0b1618;
}

.office {
  /* The room is as wide as it can be while it and the tracks fit the window's height. */
  --room-width: clamp(33rem, (100dvh - 18.5rem) * 1.2, 64rem);
  max-width: calc(var(--room-width) + 39.2rem);
  margin: 0 auto;
  padding: 0.7rem 1.1rem;
  background: none;
  color: var(--chalk);
}
.office > header {
  display: flex;
  flex-wrap: wrap;
  align-items: center;
  gap: 0.5rem;
  margin-bottom: 0.8rem;
}
.office > main { padding: 0; }
h2 { font-family: var(--font-heading); }
h1 { margin: 0 auto 0 0; font-size: 1.65rem; }
.own-orders { display: flex; gap: 0.4rem; }
dialog.confirm { overflow-wrap: anywhere; }
h1 em { color: var(--time); }

/* The orders' tabs are postage stamps. */
.office [role=tablist] { gap: 0.3rem; padding: 0.25rem; border: 0; box-shadow: none; }
.office [role=tab] {
  position: relative;
  flex: none;
  justify-content: center;
  width: 2.2rem;
  height: 2.5rem;
  margin: 0;
  padding: 0;
  border: 3px dotted #112124;
  border-radius: 0;
  background: #3c595d;
  box-shadow: none;
  color: var(--chalk);
  font: 700 1rem var(--font-heading);
}
.office [role=tab][aria-selected=true] { background: #f6edd8; color: #99291f; }
.postmark {
  position: absolute;
  inset: var(--postmark-inset, -0.4rem -0.4rem auto auto);
  display: grid;
  padding: 2px;
  border-radius: 50%;
  background: var(--fits);
  color: #10241a;
}
.postmark svg { width: 0.7rem; height: 0.7rem; stroke-width: 4; }
.postmark.gold { background: var(--reply); }
.postmark.gold svg { fill: currentColor; stroke-width: 1; }

.office .desk {
  display: grid;
  grid-template:
    "order bench inquest" auto
    "order tracks inquest" 1fr
    / 17.5rem minmax(0, 1fr) 17.5rem;
  gap: 0.7rem 1rem;
  align-items: start;
  margin: 0;
  padding: 0;
}
.bench { grid-area: bench; }
.below-bench { grid-area: tracks; display: flex; flex-direction: column; gap: 0.7rem; }
.inquest { grid-area: inquest; display: flex; flex-direction: column; gap: 0.7rem; }

@media (width < 72rem) {
  .office { max-width: 62rem; }
  .office .desk {
    grid-template:
      "order order" auto
      "bench inquest" auto
      "tracks inquest" 1fr
      / minmax(0, 1fr) 16.5rem;
  }
}

/* On a phone, the room, its button, the verdict and the tracks stay together. An author's form
   has no area of its own, so it comes last. */
@media (width < 52rem) {
  .office { max-width: 42rem; padding-inline: 0.5rem; }
  .office > header { column-gap: 0.3rem; }
  h1 { font-size: 1.4rem; }
  .office .desk { grid-template: "order" "bench" "start" "verdict" "tracks" "findings" / minmax(0, 1fr); }
  .inquest, .below-bench { display: contents; }
}

@media (prefers-reduced-motion: reduce) {
  * { animation-duration: 0s !important; transition: none !important; }
}
