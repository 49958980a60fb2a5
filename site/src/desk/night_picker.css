nav { display: flex; flex-wrap: wrap; gap: 0.35rem; }

.lamp {
  display: grid;
  place-items: center;
  min-width: 1.9rem;
  height: 1.9rem;
  min-height: 0;
  padding: 0;
  border: 1px solid #3a3e73;
  border-radius: 1rem;
  color: #bcc4ec;
  font-size: 0.85rem;
}

select.lamp { width: auto; padding: 0 0.7rem; background: #12142e; text-align: center; cursor: pointer; }
.lamp:hover { border-color: #bcc4ec; }
.lamp.lit { border-color: #ffc44d; background: #ffc44d; box-shadow: 0 0 12px #ffc44d88; color: #26233a; }
.lamp[aria-current] { border: 2px solid white; font-weight: bold; }

@media (max-width: 36rem) {
  nav { justify-content: space-between; gap: 2px; width: 100%; }
  .lamp { min-width: 1.8rem; height: 1.8rem; }
  select.lamp { padding: 0 0.4rem; field-sizing: content; }
}
