.stage { position: relative; width: 100%; overflow: clip; container-type: inline-size; }
.marks { position: absolute; inset: 0; width: 100%; height: 100%; }

/* The snow is dimmed while something glows on it. */
.dusk {
  position: absolute;
  inset: 16.8% 8.8% 9.6%;
  background: #080a2466;
  opacity: 0;
  transition: opacity 0.5s;
}

.dusk.fallen { opacity: 1; }

/* Here the neon could pass for a walker's color, or for the red of shunned prints. */
.dusk.muted-neon { background: #0e165888; backdrop-filter: saturate(0.4); }

.rain {
  position: absolute;
  inset: -360px 0 0;
  background: url(./rain.svg);
  transform: skewX(-9deg) scaleX(1.4);
  animation: fall 0.9s linear infinite;
  pointer-events: none;
}

@keyframes fall { to { translate: -57px 360px; } }
@media (prefers-reduced-motion: reduce) { .rain { animation: none; } }

.doorstep {
  display: grid;
  place-items: center;
  width: max(3.6cqw, 26px);
  height: max(3.6cqw, 26px);
  min-height: 0;
  padding: 0;
  border: 1.5px solid;
  border-radius: 50%;
  background: #0b0d22d9;
  transition: scale 0.12s;
}

.doorstep:enabled:hover { scale: 1.2; box-shadow: 0 0 14px currentColor; }
.doorstep:disabled { opacity: 0; }
