.alarms {
  position: sticky;
  top: var(--bar-height);
  z-index: 9;
  max-height: var(--alarm-room);
  overflow-y: auto;
  background: #b3361f;
  color: white;
}

.alarm { display: flex; align-items: center; gap: 0.75rem; margin: 0; padding: 0.5rem var(--gutter); font-weight: 600; line-height: 1.25 }
.alarm + .alarm { border-top: 1px solid #ffffff55 }
.alarm span { flex: 1 }
.alarm :global(svg) { flex: none }
.alarm button { background: white; color: #8d2815 }
.alarm button:focus-visible { outline-color: white }
