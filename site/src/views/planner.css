.planner {
  display: grid;
  grid-template-columns: minmax(0, 6fr) minmax(0, 5fr);
  align-items: start;
  gap: 1.25rem;
}

/* The checks stay in sight while a long list of days is edited. */
@media screen and (width >= 60rem) {
  .checks { position: sticky; top: calc(4.25rem + var(--alarm-room)); max-height: calc(100dvh - 5rem - var(--alarm-room)); overflow-y: auto }
  .checks > :global(*) { flex: none }
}

@media (width < 60rem) {
  .planner { grid-template-columns: minmax(0, 1fr) }

  /* The verdict goes above the form, and the chart stays below it. */
  .checks { display: contents }
  .checks > :global(:first-child) { order: -1 }
}

.forest > header { display: flex; flex-wrap: wrap; align-items: start; gap: 0.5rem 2rem; padding: 1rem 1.5rem 0 }
.title { flex: 1 1 20rem; min-width: 0 }
.title p, dt, .forest > small { color: var(--forest-muted) }
.forest > small { display: block; padding: 0 1.5rem 0.75rem }
h1 { font-size: clamp(1.35rem, 4vw, 1.9rem) }

h1 input {
  width: 100%;
  height: auto;
  margin-inline: -0.4rem;
  padding: 0 0.4rem;
  border-color: transparent;
  background: none;
  box-shadow: none;
  color: inherit;
  font: inherit;
  text-overflow: ellipsis;
}

h1 input:hover { border-color: var(--forest-muted) }
h1 input::placeholder { color: var(--forest-muted) }
dl { display: flex; gap: 2rem; margin: 0 }
dt { font-size: 0.8rem; font-weight: 400 }
dd { margin: 0; color: inherit; font-family: var(--font-heading); font-size: 1.5rem; line-height: 1.2 }
