.sketch { fill: none; stroke: currentColor; stroke-width: 15; stroke-linecap: round; }
.shaft { stroke-dasharray: 1 44; }
