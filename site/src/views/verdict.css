.verdict {
  --tone: var(--bad);
  display: grid;
  gap: 0.6rem;
  border-color: color-mix(in srgb, var(--tone) 40%, var(--sheet));
  background: color-mix(in srgb, var(--tone) 6%, var(--sheet));
}

.verdict.passes { --tone: var(--good) }
header { display: flex; flex-wrap: wrap; align-items: center; justify-content: space-between; gap: 0.5rem }
header > * { align-self: center }
h2 { display: flex; align-items: center; gap: 0.5rem; color: var(--tone) }
ul { display: grid; gap: 0.4rem; margin: 0; padding: 0; list-style: none }
ul:empty { display: none }
li { margin: 0 }

li button {
  display: flex;
  align-items: center;
  justify-content: space-between;
  gap: 0.75rem;
  width: 100%;
  padding: 0.55rem 0.75rem;
  border-radius: 8px;
  background: var(--sheet);
  text-align: start;
}

li button:hover { box-shadow: 0 0 0 1px var(--tone) }
li :global(svg) { flex: none }
small { display: block; color: var(--muted-foreground) }
.caution strong { color: var(--doubt) }
