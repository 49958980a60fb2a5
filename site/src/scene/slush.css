.rim { stroke: #dfe6ff; opacity: 0.5; }
.water { stroke: #11132f; }

.prints {
  stroke: #dbe2ff;
  stroke-width: 17;
  stroke-dasharray: 20 90;
  stroke-linecap: round;
  opacity: 0.5;
}

.tally circle { fill: #0b0d22; stroke: #c7d0f7; stroke-width: 8; }
.tally text { fill: white; font: bold 84px var(--font-sans); text-anchor: middle; }

@container (max-width: 32rem) { .tally > * { scale: 1.6; } }
