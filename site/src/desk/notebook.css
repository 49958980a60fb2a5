.notebook {
  --ink: #26233a;
  --faded-ink: #625b6b;
  display: grid;
  align-content: start;
  gap: 1.1rem;
  padding: 1.1rem 1.1rem 1.4rem;
  border-left: 10px solid #7c2f4a;
  border-radius: 4px 12px 12px 4px;
  background: linear-gradient(90deg, #0002, transparent 14px), #ebe3d1;
  color: var(--ink);
}

.dateline, .notebook :global(h3) {
  margin: 0;
  color: #8a2f4f;
  font: bold 0.72rem var(--font-sans);
  letter-spacing: 0.12em;
  text-transform: uppercase;
}

.notebook :global(h3) {
  display: flex;
  justify-content: space-between;
  margin-bottom: 0.5rem;
  padding-bottom: 0.3rem;
  border-bottom: 1px solid #8a2f4f44;
}

.notebook :global(h3 small) {
  color: var(--faded-ink);
  font: italic 0.85rem/1 var(--font-heading);
  letter-spacing: 0;
  text-transform: none;
}

h2 { margin: 0.15rem 0 0.3rem; font: bold 1.75rem/1.15 var(--font-heading); }
.opening { margin: 0; font: 1.02rem/1.35 var(--font-heading); }

.stamp {
  float: right;
  display: grid;
  margin: 0 0 0 0.5rem;
  padding: 0.15rem 0.55rem;
  border: 3px double;
  border-radius: 6px;
  color: #17694a;
  line-height: 1.15;
  text-align: center;
  rotate: 5deg;
}

.stamp b { letter-spacing: 0.14em; text-transform: uppercase; }
.stamp small { color: inherit; font-size: 0.7rem; }

.notebook :global(ul:has(.guess)) { gap: 0.3rem; }
.notebook :global(li:has(.guess)) { gap: 0; padding: 0.25rem 0.5rem 0.3rem 0; border-color: #d5cab1; background: #f8f3e7; }

.steps { display: grid; gap: 0.35rem; margin: 0; padding-left: 1.3rem; font: 0.98rem/1.3 var(--font-heading); }

@media (max-width: 28rem) {
  .notebook { padding-inline: 0.6rem; border-left-width: 6px; }
}
