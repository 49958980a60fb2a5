.tape-tools, .group { display: flex; flex-wrap: wrap; align-items: center; gap: 0.35rem 0.4rem; }
.tape-tools { grid-column: 1 / -1; justify-content: space-between; color: #bcc4ec; font-size: 0.82rem; outline: none; }
label { display: flex; align-items: center; gap: 0.35rem; margin: 0; font: inherit; white-space: nowrap; }
select { width: auto; min-height: 1.6rem; padding-block: 0; font-size: inherit; }
select, button { border-color: #3a3e73; background-color: #1e2148; }
.tick { min-height: 1.6rem; padding-inline: 0.15rem; }
.cause { padding-inline: 0.4rem; border-radius: 6px; box-shadow: inset 0 0 0 1px #ffd76b; }
.cause em { color: #ffd76b; }
output { min-width: 4.6em; font-variant-numeric: tabular-nums; }

@media (max-width: 62rem) { .tape-tools, .group { row-gap: 0.45rem; } }
