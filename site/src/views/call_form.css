.call { display: flex; flex-flow: row wrap; align-items: end; gap: 0.75rem; max-width: none }
.call button { align-self: end }
.call > label { flex: 1 1 18rem; min-width: 0 }
.call .fields { flex: 1 1 100%; grid-template-columns: repeat(auto-fit, minmax(min(15rem, 100%), 1fr)) }
.when { display: flex; flex: 1 1 100%; flex-flow: row wrap; align-items: end; gap: 0.35rem 0.75rem }
.when p { overflow-wrap: anywhere }
.when label { flex: 1 1 9rem; max-width: 15rem }
.call > .tick { flex-basis: 100% }
fieldset { display: flex; flex: 1 1 100%; flex-flow: row wrap; gap: 0.35rem 1.5rem; min-width: 0; overflow-wrap: anywhere }
h2, fieldset small, p { flex-basis: 100%; margin: 0 }
fieldset small { color: var(--muted-foreground) }
