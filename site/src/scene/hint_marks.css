.hint { fill: none; stroke: #ffd76b; stroke-width: 20; stroke-linejoin: round; }
.shortcut { stroke: white; stroke-dasharray: 70 55; }
.ring { stroke-width: 26; filter: drop-shadow(0 0 40px #ffb020); animation: close-in 0.5s ease-out; }

@keyframes close-in { from { r: 600px; opacity: 0; } }
@media (prefers-reduced-motion: reduce) { .ring { animation: none; } }
