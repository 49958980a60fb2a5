.footprints {
  fill: currentColor;
  stroke: #0b0d22;
  stroke-width: 4;
  paint-order: stroke;
  filter: drop-shadow(0 0 12px currentColor) drop-shadow(0 0 45px currentColor);
}

.stray { stroke: #ff2d4f; stroke-width: 130; stroke-linecap: round; opacity: 0.5; }
.unexplained { stroke: white; stroke-width: 22; stroke-dasharray: 90 60; }

.name-tag { fill: currentColor; stroke: #0b0d22; stroke-width: 26; paint-order: stroke; }
.name-tag text { font: bold 130px var(--font-sans); text-anchor: middle; }
