.rails, .rubber, .treads, .chevron, .lever, .slats, .vortex { fill: none; }
.rails { stroke: #a98545; stroke-width: 60; }
.rubber { stroke: #1d2026; stroke-width: 52; }
.treads {
  stroke: #30353f;
  stroke-width: 46;
  stroke-dasharray: 4 16;
  animation: roll 160ms linear infinite var(--belts, paused);
}
.chevron { stroke: #e9d9ae; stroke-width: 5; stroke-linecap: round; stroke-linejoin: round; }

.ink-red { color: #e8564c; }
.ink-blue { color: #4f93f0; }
.ink-reply { color: var(--reply); }
.copier { color: #55c2ab; }
.trip { color: #8f9aa8; }
.trip.raised { color: #ff9a3c; }

.housing, .pointer, .sheet { stroke: #14161a; stroke-width: 2.5; stroke-linejoin: round; }
.housing, .pointer { fill: currentColor; }
.sheet { fill: #fffaf0; }
.lever { stroke: #2c241c; stroke-width: 4; stroke-linecap: round; }

.plate { fill: #46565e; stroke: #1a2428; stroke-width: 2; }
.bolts { stroke: #c2ccd1; stroke-width: 8; stroke-linecap: round; }
.crate { fill: #5d4630; stroke: #2a1e13; stroke-width: 3; }
.slats { stroke: #3f2e1e; stroke-width: 5; stroke-linejoin: round; }

.postbox { fill: #b9352d; stroke: #4f1410; stroke-width: 3; }
.slit { fill: #1b0d0b; stroke: var(--brass); stroke-width: 3; }
text { font-family: var(--font-heading); font-weight: 700; text-anchor: middle; }
.engraving { fill: #ffe9b8; font-size: 21px; }

.tray { fill: #a9733d; stroke: #3d2812; stroke-width: 3; }
.felt { fill: #2d5a3f; stroke: #5c3d1c; stroke-width: 2; }
.tray-name { fill: #f3e7c6; font-size: 36px; }

.rim { fill: var(--brass); stroke: #54401a; stroke-width: 3; stroke-linejoin: round; }
circle.rim { filter: drop-shadow(0 0 14px var(--time)); }
.lamp { fill: #6b5223; }
.lamp.lit { fill: #fff; stroke: #7a45e0; stroke-width: 2; }
.well { fill: #22104a; stroke: #54401a; stroke-width: 2; }
.vortex {
  stroke: var(--time);
  stroke-width: 4;
  stroke-linecap: round;
  animation: unwind 5s linear infinite;
}

@keyframes roll { to { stroke-dashoffset: -20; } }
@keyframes unwind { to { rotate: -360deg; } }
