figure { display: grid; align-content: start; gap: 0.4rem; margin: 0; break-inside: avoid }
svg { width: 100%; height: auto; overflow: visible }
text { fill: var(--muted-foreground); font-size: 12px }
polyline { fill: none; stroke-linejoin: round; stroke-linecap: round }
.day { text-anchor: middle }
.full-label { text-anchor: end }
.reserve-label { fill: var(--bad) }
.grid { stroke: var(--border) }
.area { fill: var(--good); fill-opacity: 0.1 }
.reserve { fill: var(--bad); fill-opacity: 0.12 }
.reserve-line { stroke: var(--bad) }
.sure { stroke: var(--good); stroke-width: 2.5 }
.hoped { stroke: var(--doubt); stroke-dasharray: 5 5; stroke-width: 1.75 }
.lowest { fill: var(--good); stroke: var(--sheet); stroke-width: 2 }
.short .lowest { fill: var(--bad) }
.short strong { color: var(--bad) }

figcaption { display: flex; flex-wrap: wrap; gap: 0.1rem 1.25rem; color: inherit; font-size: 0.85rem }
.key::before { content: ""; display: inline-block; width: 1.25rem; margin-inline-end: 0.4rem; border-top: 2.5px solid var(--good); vertical-align: middle }
.key.dashed::before { border-top: 2px dashed var(--doubt) }

@media screen and (width < 36rem) { text { font-size: 17px } }
