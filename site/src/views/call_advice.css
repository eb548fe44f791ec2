.advice {
  --tone: var(--good);
  display: grid;
  gap: 0.6rem;
  padding: 1rem 1.1rem;
  border: 1px solid var(--border);
  border-left: 5px solid var(--tone);
  border-radius: 12px;
  background: var(--sheet);
  overflow-wrap: anywhere;
}

.advice[data-decision="turn_back"] { --tone: var(--doubt) }
.advice[data-decision="no_safe_way"] { --tone: var(--bad) }
.advice h2 { color: var(--tone); font-size: 1.5rem }
p, ul, li { margin: 0; padding: 0; list-style: none }
ul { display: grid; grid-template-columns: repeat(auto-fit, minmax(min(18rem, 100%), 1fr)); gap: 0.6rem 1.5rem }
li:not(.enough) strong { color: var(--bad) }
small { display: block; color: var(--muted-foreground) }
.late { display: flex; gap: 0.5rem; color: var(--doubt); font-weight: 600 }
.late :global(svg) { flex: none; margin-top: 0.2rem }
