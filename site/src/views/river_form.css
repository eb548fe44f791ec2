.places { margin: 0; padding: 0; list-style: none; outline: none }

.places > li {
  display: flex;
  align-items: start;
  gap: 0.15rem;
  margin: 0;
  padding-block: 0.7rem;
  border-top: 1px solid var(--border);
}

.places > li > :global(svg) { flex: none; margin: 0.2rem 0.55rem 0 0; color: var(--muted-foreground) }
.places > li > div { flex: 1; min-width: 0; overflow-wrap: anywhere }
small { display: block; color: var(--muted-foreground) }

.fuel {
  display: inline-flex;
  flex-wrap: wrap;
  align-items: center;
  gap: 0.25rem 0.9rem;
  margin-top: 0.4rem;
  padding: 0.3rem 0.6rem;
  border: 1px dashed currentColor;
  border-radius: 8px;
  color: var(--doubt);
  font-size: 0.875rem;
}

.fuel.confirmed { border-style: solid; color: var(--good) }
.fuel span, .fuel label { display: inline-flex; align-items: center; gap: 0.4rem; color: inherit }
