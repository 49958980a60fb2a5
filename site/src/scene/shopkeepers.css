.ask {
  display: grid;
  place-items: center;
  width: max(3.4cqw, 24px);
  height: max(3.4cqw, 24px);
  min-height: 0;
  padding: 0;
  border-radius: 50%;
  background: #262a4f;
  color: #aab6e6;
}

.ask.unheard { position: relative; background: #fff6dc; color: #26233a; }

.ask.unheard::after {
  content: "";
  position: absolute;
  inset: 0;
  border: 2px solid #fff6dc;
  border-radius: 50%;
  animation: beckon 2.2s ease-out infinite;
  pointer-events: none;
}

@keyframes beckon { 70%, to { transform: scale(1.8); opacity: 0; } }
@media (prefers-reduced-motion: reduce) { .ask.unheard::after { animation: none; } }

.bubble {
  position: absolute;
  z-index: 2;
  top: 22px;
  left: -10px;
  width: min(15rem, 42cqw);
  margin: 0;
  padding: 0.5em 0.75em;
  border-radius: 12px;
  background: #fff6dc;
  box-shadow: 0 6px 24px #0008;
  color: #26233a;
  font: clamp(0.75rem, 1.8cqw, 1rem) / 1.25 var(--font-heading);
  pointer-events: none;
}

.bubble.south { top: auto; bottom: 22px; }
.bubble.leftward { right: -10px; left: auto; }
.bubble b { display: block; color: #8a2f4f; }
