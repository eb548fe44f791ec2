ol, dl, dd, li { margin: 0; padding: 0; list-style: none }

.entry {
  display: grid;
  grid-template-columns: 16rem minmax(0, 1fr) auto;
  align-items: start;
  gap: 0.75rem 1.5rem;
  padding-block: 1.1rem;
  border-top: 1px solid var(--border);
  break-inside: avoid;
}

.entry > .forest { grid-column: 1 / -1 }
.when dl { display: grid; grid-template-columns: auto 1fr; align-items: baseline; gap: 0.15rem 0.75rem; margin-top: 0.35rem; font-size: 0.875rem }
dt { color: var(--muted-foreground); font-weight: 400; white-space: nowrap }
dd small { display: block }
dd:not(.danger) { color: inherit }

.directions { display: grid; gap: 0.4rem; overflow-wrap: anywhere }
.directions li { position: relative; display: grid; padding: 0 0 0.6rem 1.5rem }
.begin > strong { font-size: 1.1rem; line-height: 1.3 }
small { color: var(--muted-foreground) }

/* The places hang on one line, like stops on a route. */
.directions li::before, .directions li:not(:last-child)::after { content: ""; position: absolute }
.directions li::before { top: 0.3rem; left: 0.1rem; width: 0.75rem; height: 0.75rem; border: 2px solid var(--water); border-radius: 50% }
.directions li:not(:last-child)::after { inset: 1.05rem auto -0.3rem calc(0.475rem - 1px); border-left: 2px solid var(--water) }
.directions .begin::before { border: 0.375rem solid var(--bad) }

.lead { display: flex; gap: 0.5rem; color: var(--doubt); font-size: 0.875rem }
.lead :global(svg) { flex: none; margin-top: 0.15rem }

@media screen and (width < 48rem) {
  .entry { grid-template-columns: minmax(0, 1fr); justify-items: start }
  .entry > .forest { justify-self: stretch }
}
