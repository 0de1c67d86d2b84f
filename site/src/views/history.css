.history, .history-head { position: relative; height: var(--history-height); }
.history-head { display: grid; align-content: center; gap: 0.15rem; padding: 0 0.5rem 0 1rem; }
.history-head select { min-height: 0; height: 1.9rem; padding-block: 0; font-size: 0.85rem; }
small, .limit { color: var(--muted-foreground); font-size: 0.7rem; }
svg { display: block; width: 100%; height: 100%; pointer-events: none; }
.tolerance { fill: var(--level); opacity: 0.16; }
polyline { fill: none; stroke: var(--support); stroke-width: 1.6; vector-effect: non-scaling-stroke; }
.limit { position: absolute; left: 0.25rem; pointer-events: none; }
.high { top: 0; }
.low { bottom: 0; }

@media (max-width: 40rem) {
  .history-head { padding: 0 0.3rem; }
  small { font-size: 0.62rem; }
}
