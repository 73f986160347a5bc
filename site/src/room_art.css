svg { display: block; width: 100%; }

.floor { fill: #22393d; shape-rendering: crispEdges; }
.floor.pale { fill: #274146; }

.laid { opacity: var(--laid-opacity, 1); }

.gliding .letter { transition: translate var(--glide, 0s) ease-in-out; }
.letter > g { filter: drop-shadow(0 3px 3px #000a); }
.letter > .traveler { filter: drop-shadow(0 0 5px #8c52ff) drop-shadow(0 0 9px var(--time)); }

.emerging { animation: emerge 450ms ease-out; }
.arriving { animation: arrive 250ms ease-out; }
.entering { animation: enter 600ms 150ms ease-in-out forwards; }
.stamping { animation: stamp 140ms 340ms ease-in; }
.falling { animation: fall 300ms 150ms ease-in forwards; }

@keyframes emerge { from { scale: 0; rotate: 360deg; } }
@keyframes arrive { from { scale: 1 0; } }
@keyframes enter { to { scale: 0.7; rotate: -360deg; } }
@keyframes stamp { 60% { scale: 1.25 0.7; } }
@keyframes fall { to { scale: 0.8; rotate: 28deg; opacity: 0.45; } }
