/* A drag on the room builds, so the room fits the window, and leaves a strip to scroll by. That's
   above and below it or on both sides, whichever lets it be larger. */
.frame {
  --scroll-strip: 64px;
  --frame-border: 6px;
  /* 100vw includes the window's scroll bar, if it has one. */
  --scroll-bar: 16px;
  /* With the strips at its sides, the room still stops this far short of the top and the bottom. */
  --headroom: 6px;

  /* Each is the widest that the room can be with its strips there. It's 9 squares by 5. */
  --clear-above: calc((100svh - 2 * (var(--scroll-strip) + var(--frame-border))) * 9 / 5);
  --clear-beside: min(
    100vw - 2 * var(--scroll-strip) - var(--scroll-bar),
    (100svh - 2 * (var(--headroom) + var(--frame-border))) * 9 / 5
  );
  position: relative;
  max-width: max(var(--clear-above), var(--clear-beside));
  margin-inline: auto;
  border: var(--frame-border) solid #4a3521;
  border-radius: 8px;
  outline: 1px solid #8a6b35;
  box-shadow: 0 10px 30px #0008;
}

/* The belts roll and the letters glide only while a history plays, and not while it's scrubbed. */
.frame.playing { --belts: running; --glide: 400ms; }

/* The author's tools don't work on their machine, so it fades while they edit. */
.frame.editing { --laid-opacity: 0.4; }

.squares {
  position: absolute;
  inset: 0;
  display: grid;
  grid-template: repeat(5, minmax(0, 1fr)) / repeat(9, minmax(0, 1fr));
  box-shadow: inset 0 0 50px #0006;
  touch-action: none;
  user-select: none;
}

button {
  width: 100%;
  height: 100%;
  min-width: 0;
  min-height: 0;
  padding: 0;
  border-radius: 6px;
  background: none;
  cursor: crosshair;
}
button:focus-visible { outline: 3px solid var(--chalk); outline-offset: -3px; }

@media (hover: hover) {
  button:hover { background: #fff2; }
}
