.planner {
  display: grid;
  grid-template-columns: minmax(0, 6fr) minmax(0, 5fr);
  align-items: start;
  gap: 1.25rem;
}

.checks { --gap: 1.25rem }

@media (width < 60rem) {
  .planner { grid-template-columns: minmax(0, 1fr) }
}
