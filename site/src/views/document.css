.document { display: grid; grid-template-columns: minmax(0, 1fr); gap: 1.75rem; padding: clamp(1rem, 3vw, 2.25rem) }
header { display: flex; flex-wrap: wrap; align-items: center; gap: 0.75rem 1.25rem }
hgroup { flex: 1 1 18rem; min-width: 0; overflow-wrap: anywhere }
h1 { font-size: 1.9rem }
.kind { color: var(--good); font-size: 0.8rem; font-weight: 700; letter-spacing: 0.12em; text-transform: uppercase }

.stamp {
  padding: 0.3rem 0.8rem;
  border: 2px solid;
  border-radius: 6px;
  color: var(--good);
  font-weight: 700;
  letter-spacing: 0.08em;
  text-transform: uppercase;
  rotate: -3deg;
}

.stamp.failing { color: var(--bad) }
.particulars { display: grid; grid-template-columns: repeat(auto-fit, minmax(9.5rem, 1fr)); gap: 0.75rem 1.5rem; margin: 0 }
dt { color: var(--muted-foreground); font-size: 0.8rem; font-weight: 400 }
dd { margin: 0; color: inherit; overflow-wrap: anywhere }

@media print { .document { gap: 1.1rem; padding: 0 0.75rem; border: none; background: none } }
