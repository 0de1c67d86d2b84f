.tower { overflow: visible; }
.outline { fill: #ffffff08; stroke: #ffffff70; stroke-dasharray: 4 4; }
.inside { fill: #0d1526d0; }
.shaft { fill: color-mix(in srgb, var(--support) 42%, #131c30); stroke: var(--support); stroke-linejoin: round; }
.columns-line { fill: none; stroke: var(--support); stroke-width: 3.5; stroke-linejoin: round; }
.unlit { fill: #35597f; }
.lit { fill: #f6dfa4; opacity: 0.85; }
.slab { fill: none; stroke: var(--level); stroke-linecap: round; stroke-linejoin: round; }
.slab.out { stroke: var(--out); }
.side { fill: var(--support); font-size: 13px; font-weight: 600; text-anchor: middle; }
.storey { fill: transparent; cursor: pointer; }
.storey:hover { fill: #ffffff40; }
.cast-part polygon { fill: var(--cast); opacity: 0.3; }
.cast-part polyline { fill: none; stroke: var(--cast); stroke-width: 4; }
.cast-part text { fill: white; font-size: 13px; }
.followed polyline { fill: none; stroke: #ffffff70; stroke-width: 7; stroke-linecap: round; stroke-linejoin: round; }
.followed path { stroke: white; }
.followed text { fill: white; font-size: 13px; text-anchor: end; }

@media (max-width: 40rem), (max-height: 48rem) {
  .side, .followed text, .cast-part text { font-size: 18px; }
}
