.watch {
  --tone: var(--good);
  display: grid;
  grid-template-columns: minmax(0, 1fr);
  gap: 1rem;
  padding: clamp(1rem, 3vw, 2.25rem);
  border-color: color-mix(in srgb, var(--tone) 50%, var(--sheet));
  background: color-mix(in srgb, var(--tone) 6%, var(--sheet));
}

.watch.late { --tone: var(--doubt) }
.watch.overdue, .watch.help { --tone: var(--bad) }
header { display: flex; flex-wrap: wrap; align-items: start; justify-content: space-between; gap: 0.5rem }
h1 { color: var(--tone); font-size: 1.9rem }
header + header h1 { color: inherit; font-size: 1.25rem }
hgroup { flex: 1 1 16rem; min-width: 0; overflow-wrap: anywhere }
hgroup p { color: inherit }
.calls { display: grid; gap: 0.35rem; margin: 0; padding: 0; list-style: none; outline: none }
.calls:empty { display: none }
.calls li { display: flex; align-items: center; gap: 0.5rem; margin: 0; overflow-wrap: anywhere }
.calls :global(svg) { flex: none; color: var(--good) }

@media print { .watch { display: none } }
