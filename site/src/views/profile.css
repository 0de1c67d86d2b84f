.backing { fill: #0b1122e0; stroke: var(--line); }
text { fill: #aab4cc; font-size: 12px; }
.title { fill: white; font-size: 13px; font-weight: 600; }
.tolerance { fill: var(--level); opacity: 0.16; }
.tolerance-words { fill: var(--level); }
.rule { stroke: #ffffff16; }
.rule.zero { stroke: #ffffff80; }
.trace { fill: none; stroke: var(--support); stroke-width: 2; stroke-linejoin: round; }
.dot { fill: var(--support); stroke: white; stroke-width: 0.8; }

@media (max-width: 40rem), (max-height: 48rem) {
  text { font-size: 16px; }
  .title { font-size: 17px; }
}
