.day { display: grid; flex: 1; gap: 0.7rem; min-width: 0; padding: 0.5rem 0.25rem 0.5rem 0 }
.day > header { display: flex; align-items: center; gap: 0.25rem }
.day > header select { flex: 1; min-width: 0; font-weight: 600 }
h4 { flex: none; width: 5.5rem; font-size: 1rem; line-height: 1.2 }
h4 small { display: block; color: var(--muted-foreground); font-family: var(--font-sans); font-weight: 400 }
.work { display: grid; grid-template-columns: minmax(0, 1fr) 6.5rem 6.5rem; gap: 0.75rem }
.day > footer { display: flex; align-items: center; gap: 0.4rem; color: var(--muted-foreground); font-size: 0.875rem }

@media (width < 36rem) {
  .work { grid-template-columns: 1fr 1fr }
  .work > :first-child { grid-column: 1 / -1 }
  .day > header { flex-wrap: wrap }
  .day > header h4 { flex: 1 }
  .day > header select { order: 1; flex-basis: 100% }
}
