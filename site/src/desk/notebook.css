.notebook {
  --ink: #26233a;
  --faded-ink: #625b6b;
  display: grid;
  align-content: start;
  gap: 1.1rem;
  padding: 1.1rem 1.1rem 1.4rem;
  border-left: 10px solid #7c2f4a;
  border-radius: 4px 12px 12px 4px;
  background: linear-gradient(90deg, #0002, transparent 14px), #ebe3d1;
  color: var(--ink);
}

.dateline, .notebook :global(h3) {
  margin: 0;
  color: #8a2f4f;
  font: bold 0.72rem var(--font-sans);
  letter-spacing: 0.12em;
  text-transform: uppercase;
}

.notebook :global(h3) {
  display: flex;
  justify-content: space-between;
  margin-bottom: 0.5rem;
  padding-bottom: 0.3rem;
  border-bottom: 1px solid #8a2f4f44;
}

.notebook :global(h3 small) {
  color: var(--faded-ink);
  font: italic 0.85rem/1 var(--font-heading);
  letter-spacing: 0;
  text-transform: none;
}

h2 { margin: 0.15rem 0 0.3rem; font: bold 1.75rem/1.15 var(--font-heading); }
.opening { margin: 0; font: 1.02rem/1.35 var(--font-heading); }

.stamp {
  float: right;
  display: grid;
  margin: 0 0 0 0.5rem;
  padding: 0.15rem 0.55rem;
  border: 3px double;
  border-radius: 6px;
  color: #17694a;
  line-height: 1.15;
  text-align: center;
  rotate: 5deg;
}

.stamp b { letter-spacing: 0.14em; text-transform: uppercase; }
.stamp small { color: inherit; font-size: 0.7rem; }

.notebook :global(ul:has(.guess)) { gap: 0.3rem; }
.notebook :global(li:has(.guess)) { gap: 0; padding: 0.25rem 0.5rem 0.3rem 0; border-color: #d5cab1; background: #f8f3e7; }

.guess {
  display: grid;
  grid-template-columns: 7rem 1fr auto 1fr;
  align-items: center;
  gap: 0 2px;
  width: 100%;
}

.who { display: flex; justify-content: start; align-items: center; gap: 0.45rem; padding: 0; line-height: 1.1; }
.who small { display: block; color: var(--faded-ink); font-size: 0.7rem; white-space: nowrap; }

.place {
  display: grid;
  flex: none;
  place-items: center;
  width: 1.55rem;
  height: 1.55rem;
  border: 1px solid var(--ink);
  border-radius: 50%;
  font-weight: bold;
}

.who[aria-pressed="true"] { background: none; }
.who[aria-pressed="true"] .place { outline: 2px solid var(--ink); outline-offset: 1px; }
.turn { display: grid; place-items: center; width: 1.5rem; height: 2rem; padding: 0; }

select {
  width: 100%;
  min-width: 0;
  min-height: 2rem;
  padding: 0 0.2rem;
  border-width: 0 0 1px;
  border-radius: 0;
  background: none;
  box-shadow: none;
  color: #1d3480;
  font-size: 0.85rem;
  text-align: center;
  cursor: pointer;
}

select.blank { color: var(--faded-ink); font-style: italic; }
.habit { grid-column: 1 / -1; margin: 0.2rem 0 0; font: italic 0.88rem/1.2 var(--font-heading); }

.steps { display: grid; gap: 0.35rem; margin: 0; padding-left: 1.3rem; font: 0.98rem/1.3 var(--font-heading); }

@media (max-width: 28rem) {
  .notebook { padding-inline: 0.6rem; border-left-width: 6px; }
  .guess { grid-template-columns: 5.4rem 1fr auto 1fr; }
  .who small { display: none; }
}
