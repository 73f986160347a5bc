svg { width: 2.1rem; flex: none; }

.paper { fill: #fffaf0; stroke: #3a2e22; stroke-width: 2; }
.paper.golden { fill: var(--reply); }
.sign { fill: none; stroke: #2c241c; stroke-width: 4.5; stroke-linecap: round; }
.absent {
  fill: none;
  stroke: currentColor;
  stroke-width: 2.5;
  stroke-dasharray: 6 5;
  opacity: 0.7;
}

.red { fill: #d3322b; }
.blue { fill: #1c62c9; }
.reply { fill: #2c241c; }
