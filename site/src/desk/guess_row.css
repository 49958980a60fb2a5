.guess {
  display: grid;
  grid-template-columns: auto 5.6rem 1fr auto 1fr;
  align-items: center;
  gap: 0 2px;
  width: 100%;
}

.who { display: flex; justify-content: start; align-items: center; padding: 0 0 0 0.35rem; white-space: nowrap; line-height: 1.1; }
.who :global(svg) { display: inline; width: 0.8rem; height: 0.8rem; opacity: 0.6; }
.who small { display: block; color: var(--faded-ink); font-size: 0.7rem; white-space: nowrap; }

.place {
  display: grid;
  min-height: 0;
  padding: 0;
  place-items: center;
  width: 1.7rem;
  height: 1.7rem;
  border: 1px solid var(--ink);
  border-radius: 50%;
  font-weight: bold;
}

.place[aria-pressed="true"] { outline: 2px solid var(--ink); outline-offset: 1px; }
.turn { display: grid; place-items: center; width: 1.5rem; height: 2rem; padding: 0; }

select {
  width: 100%;
  min-width: 0;
  min-height: 2rem;
  padding: 0 0.2rem;
  border-width: 0 0 1px;
  border-radius: 0;
  background: none;
  box-shadow: none;
  color: #1d3480;
  font-size: 0.85rem;
  text-align: center;
  cursor: pointer;
}

select.blank { color: var(--faded-ink); font-style: italic; }
.habit { grid-column: 1 / -1; margin: 0.2rem 0 0; font: italic 0.88rem/1.2 var(--font-heading); }

@media (max-width: 28rem) {
  .guess { grid-template-columns: auto 4.5rem 1fr auto 1fr; }
  .who small { display: none; }
  select { padding: 0; font-size: 0.8rem; }
}
