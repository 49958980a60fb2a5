path { fill: none; stroke-linejoin: round; }
.outline { fill: #ff2d4f14; stroke: #ffb3c0; stroke-width: 9; }
.shunned { stroke: #ff2d4f; stroke-width: 150; stroke-dasharray: 22 26; }
.trail { stroke: currentColor; stroke-width: 30; stroke-linecap: round; }
.lifted { stroke: #0b0d22; stroke-width: 32; stroke-dasharray: 50 25; }

@container (max-width: 32rem) { .outline { stroke-width: 15; } }
