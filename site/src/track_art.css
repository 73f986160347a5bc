svg { display: block; width: 100%; }
text { fill: var(--faint); font-size: 17px; text-anchor: middle; }

.bed { fill: #0c1719; stroke: #8a6b35; stroke-width: 2.5; }
.portal { fill: #22104a; stroke: var(--time); stroke-width: 3; }
.portal.now { stroke: var(--brass); stroke-width: 6; }
.stop { fill: none; }
.stop.now { fill: var(--brass); }
.count.now { fill: #241a06; font-weight: 700; }
.marker text { fill: var(--chalk); font-size: 16px; }

.note { fill: currentColor; font: italic 22px var(--font-heading); }
.note, .unknown { color: var(--time); }
.closed { color: var(--fits); }
.crossed { color: var(--clash); }
.unequal { fill: var(--clash); font-size: 38px; font-weight: 700; }

.head { fill: currentColor; }
.shaft {
  fill: none;
  stroke: currentColor;
  stroke-width: 4;
  stroke-dasharray: 14 8;
  animation: flow 1.2s linear 10;
}

/* The whole picture shrinks to fit a phone, so its words grow to stay readable. */
@media (width < 34rem) {
  .count { font-size: 27px; translate: 0 3px; }
  .stop { r: 22px; }
  .marker text { font-size: 20px; }
  .note { font-size: 30px; }
}

@keyframes flow { to { stroke-dashoffset: -22; } }
