.wall { fill: #231d3d; }
.wall.shade-1 { fill: #182440; }
.wall.shade-2 { fill: #2b1b38; }
.roof { fill: #151733; }
.roof.shade-1 { fill: #1a1836; }
.roof.shade-2 { fill: #121a33; }
.drainpipe { stroke: #0a0b1c; stroke-width: 28; }
.ledge { stroke: #aab6e6; stroke-width: 38; stroke-linecap: round; }
.ledge.thin { stroke-width: 22; }
.pane { fill: #0d1028; }
.pane.lit { fill: #d9a85f; }
.shop-window { fill: color-mix(in srgb, currentColor 45%, #ffe7b8); opacity: 0.8; }
.doorway { fill: color-mix(in srgb, currentColor 25%, #fff3d6); }
.glazing { fill: none; stroke: #17142e; stroke-width: 10; }
.keeper { fill: #17142e; }
.awning { stroke: #16132c; stroke-width: 74; }
.awning.stripes { stroke: currentColor; stroke-dasharray: 74.6; opacity: 0.65; }
.board { fill: #0a0a1c; stroke: currentColor; stroke-width: 9; stroke-opacity: 0.75; }

.neon { filter: drop-shadow(0 0 14px currentColor) drop-shadow(0 0 50px currentColor); }

.neon text {
  fill: color-mix(in srgb, currentColor 35%, white);
  font: 120px var(--font-sans);
  text-anchor: middle;
  text-transform: uppercase;
}
