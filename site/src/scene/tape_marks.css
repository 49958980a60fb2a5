path { fill: none; stroke-linejoin: round; }
circle { fill: #ffe14d; }
.casing { stroke: #0b0d22; stroke-width: 56; }
.tape { stroke: #ffe14d; stroke-width: 36; }
.ticks { stroke: #26233a; stroke-width: 36; stroke-dasharray: 8 92; }
.chord { stroke: #ffe14d; stroke-width: 12; stroke-dasharray: 30 30; }
.leader { stroke: #fffbe6; stroke-width: 9; }
.kept { stroke: white; stroke-width: 36; }
.spare circle { fill: white; }
.impassable { stroke: #ff2d4f; stroke-width: 36; stroke-dasharray: 50 50; }

.plate { fill: #d81545; stroke: white; stroke-width: 12; }
.sign { stroke: white; stroke-width: 20; stroke-linecap: round; }
.rival .plate { fill: #0b0d22; }

.landmarks { position: absolute; inset: 0; outline: none; pointer-events: none; }

.landmark {
  pointer-events: auto;
  width: max(2.6cqw, 18px);
  height: max(2.6cqw, 18px);
  min-height: 0;
  padding: 0;
  border: 2px solid #ffe14d;
  border-radius: 50%;
}

.landmark:hover { background: #ffe14d88; }

.reading {
  display: grid;
  gap: 0;
  width: max-content;
  height: max-content;
  min-height: 0;
  padding: 0.2em 0.45em;
  border: 1px solid #ffe14d;
  border-radius: 6px;
  background: #fffbe6;
  color: #26233a;
  font-size: clamp(0.65rem, 1.6cqw, 0.9rem);
  line-height: 1;
  text-align: center;
}

.reading span, .reading em { font-size: 0.8em; }
.reading em { color: #b3123a; font-style: normal; font-weight: bold; }
.reading.trodden { background: #12142e; color: #ffe14d; }
.reading.trodden em { color: #ff9db0; }
.reading.barred { max-width: 6.5em; border-color: white; background: #b3123a; color: white; }

/* A label that doesn't toggle mustn't stop the snow under it from being pegged. */
.fixed { pointer-events: none; }

/* labeling.stet leaves room for these sizes. */
@media (max-width: 42rem) {
  .reading { font-size: min(3.1cqw, 0.8rem); }
  .upset > * { scale: 1.5; }
  .leader { stroke-width: 16; }
}
