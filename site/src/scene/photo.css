.photo { display: block; width: 100%; background: #080a1c; will-change: opacity; }
.snow { fill: #707db3; }
.pool { mix-blend-mode: screen; opacity: 0.55; }
.mortar { stroke: black; stroke-width: 6; opacity: 0.22; }
.plinth { fill: #2c3463; opacity: 0.45; }
.basin { fill: #27477a; stroke: #c5cff5; stroke-width: 44; }
.cracks { fill: none; stroke: #9fd0ff; stroke-width: 7; opacity: 0.7; }
.snowcap { fill: #dbe2ff; }
.booth { fill: #173a3c; }
.hatch { fill: #ffdf9e; filter: drop-shadow(0 0 50px #ffc44d); }
.news { fill: #232a55; font: bold 96px var(--font-sans); text-anchor: middle; }
