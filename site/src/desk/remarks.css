.remarks { display: grid; gap: 0.45rem; margin: 0; padding: 0; outline: none; list-style: none; }
p { margin: 0; }
.fact { color: #1d3480; font-size: 0.92rem; }
.quote { color: var(--faded-ink); font: italic 0.86rem/1.2 var(--font-heading); }
cite { white-space: nowrap; }

button {
  display: flex;
  justify-content: start;
  gap: 0.5rem;
  width: 100%;
  padding: 0.45rem 0.6rem;
  border: 1px dashed #9c917c;
  border-radius: 6px;
}

button:hover { background: #f8f3e7; }
