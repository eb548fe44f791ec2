ul { display: grid; gap: 0.7rem; margin: 0; padding: 0; list-style: none }
li { display: flex; gap: 0.6rem; margin: 0; break-inside: avoid }
li > :global(svg) { flex: none; margin-top: 0.2rem; color: var(--tone) }
small { display: block; color: var(--muted-foreground) }
.good { --tone: var(--good) }
.doubt { --tone: var(--doubt) }
.bad { --tone: var(--bad) }
