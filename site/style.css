@import "stet/look";

@palette { color: #e0409f; gray: cool }

:root { --font-heading: "Iowan Old Style", Georgia, "Liberation Serif", serif; }

html { background: #080916; }
body { background: radial-gradient(ellipse at 30% 0, #1c1b44, #080916 70%); }

/* The picture is as large as it can be while the desk below it still fits in the window. */
.game {
  display: grid;
  grid-template: auto minmax(0, 1fr) / minmax(0, max(42rem, (100dvh - 15rem) * 56 / 41)) 27rem;
  justify-content: center;
  gap: 0 1rem;
  height: 100dvh;
  min-height: 43.75rem;
  padding: 0 1rem 0.75rem;
  background: none;
}

.game > main { display: flex; flex-direction: column; gap: 0.6rem; min-width: 0; }
.game > aside { overflow-y: auto; }
.zoomable-frame { border-radius: 10px; }
.zoomable-fit { width: 100%; }
.zoomable-buttons { flex-direction: column; }
.zoomable-buttons button { background: #1e2148; }

/* If these faded, the picture would show through them. */
.zoomable-buttons button:is(:disabled, [aria-disabled="true"]) { color: #6c729f; opacity: 1; }

.masthead {
  grid-column: 1 / -1;
  display: flex;
  flex-wrap: wrap;
  align-items: center;
  gap: 0.4rem 0.75rem;
  min-height: 3.4rem;
}

h1 {
  margin: 0 auto 0 0;
  color: #e6f6ff;
  font-size: 1.5rem;
  font-weight: normal;
  text-shadow: 0 0 16px #58b0ff;
}

h1 em { color: #ffd0f0; text-shadow: 0 0 6px #ff5cd0, 0 0 18px #ff5cd0; }

@media (max-width: 62rem) {
  .game { grid-template: none / minmax(0, 1fr); gap: 0.6rem; height: auto; padding: 0.5rem; }
  h1 { font-size: 1.25rem; }
}

/* On a phone these would cover a shop, and the picture can be pinched instead. */
@media (max-width: 36rem) { .zoomable-buttons { display: none; } }
