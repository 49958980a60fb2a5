.actions { display: inline-flex; gap: 0.9rem; }
