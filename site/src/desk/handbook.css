.handbook { width: min(42rem, 94vw); max-width: none; border: 1px solid #3a3e73; background: #12142e; }
header { display: flex; align-items: center; justify-content: space-between; }
h2 { margin: 0; font: 1.6rem var(--font-heading); }
h3 { margin: 0 0 0.2rem; font-size: 1rem; }
p { margin: 0; color: #bcc4ec; line-height: 1.4; }

.topic { margin-top: 0.9rem; }
ul { display: grid; gap: 0.3rem; margin: 0 0 0.5rem; padding-left: 1.1rem; color: #bcc4ec; line-height: 1.4; }
b { color: white; }

.lesson { display: flow-root; margin-bottom: 0.9rem; }

.lesson svg {
  float: left;
  width: min(9rem, 28vw);
  margin-right: 1rem;
  border-radius: 8px;
  background: #56639b;
  fill: none;
  stroke-linecap: round;
  stroke-linejoin: round;
}

.earlier { stroke: #11132f; stroke-width: 7; }
.later { stroke: #5ef2ff; stroke-width: 3; stroke-dasharray: 1.5 5.5; }
