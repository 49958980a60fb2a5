.desk {
  display: grid;
  flex: 1;
  grid-template-columns: minmax(0, 1fr) auto;
  align-items: center;
  gap: 0.6rem 1rem;
  padding: 0.6rem 0.9rem;
  border: 1px solid #2c2f5c;
  border-radius: 10px;
  background: #12142e;
}

.message { color: #bcc4ec; font-size: 0.9rem; line-height: 1.35; }
.message :global(p) { margin: 0; }
.message :global(.lead) { margin-bottom: 0.2rem; color: white; font: 1.15rem/1.25 var(--font-heading); }
.message :global(.solved) { color: #c8ffe4; text-shadow: 0 0 14px #3dffa2; }

.tools { display: grid; grid-template-columns: 1fr 1fr; gap: 0.4rem; min-width: 11.5rem; }
.tools button:not(.primary) { border-color: #3a3e73; background: #1e2148; }
.tools button[aria-pressed="true"] { border-color: #ffe14d; color: #ffe14d; }
.walk { grid-column: 1 / -1; }
.primary:enabled { box-shadow: 0 0 18px #ff5cd066; }

@media (max-height: 50rem), (max-width: 75rem) {
  .desk { padding-block: 0.35rem; }
  .message { font-size: 0.82rem; line-height: 1.25; }
  .message :global(.lead) { font-size: 1.02rem; line-height: 1.15; }
}

/* The tape's controls take up to two more rows, in the same height. What's spare goes round them. */
@media (min-width: 62.01rem) {
  .measuring { align-content: space-evenly; row-gap: 0.25rem; padding-block: 0.2rem; }
  .measuring .message { font-size: 0.82rem; line-height: 1.2; }
  .measuring .message :global(.lead) { margin-bottom: 0.1rem; font-size: 1.02rem; line-height: 1.15; }
  .measuring .tools { row-gap: 0.2rem; }
}

@media (max-width: 36rem) {
  .desk { grid-template-columns: minmax(0, 1fr); padding: 0.6rem; }
  .message { min-height: 6.5rem; }
  .tools { order: -1; grid-template-columns: 1.5fr 1fr 1fr; }
  .walk { grid-column: auto; }
}
