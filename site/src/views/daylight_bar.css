figure { display: grid; gap: 0.35rem; margin: 0 }
figcaption { display: flex; flex-wrap: wrap; justify-content: space-between; gap: 0 1rem; color: inherit; font-size: 0.875rem }
.bar { position: relative; height: 1.5rem; overflow: hidden; border-radius: 6px; background: #232f4b }
.bar > span { position: absolute }
.light { inset-block: 0; background: linear-gradient(90deg, #f3b36b, #fbeab8 8% 92%, #f0a067) }
.leg { inset-block: 0.45rem; min-width: 2px; border-radius: 3px; background: #14694f; box-shadow: 0 0 0 1px #fbeab8 }
.leg.in-dark { background: #e0442a }
.call { top: 50%; width: 0.55rem; height: 0.55rem; border-radius: 50%; background: white; box-shadow: 0 0 0 2px #232f4b; translate: -50% -50% }
