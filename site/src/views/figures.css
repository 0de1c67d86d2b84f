.figures { display: grid; grid-template-columns: minmax(0, 2fr) repeat(3, minmax(0, 1fr)); gap: 0.45rem; align-items: center; }
.figures small { display: block; color: var(--muted-foreground); font-size: 0.75rem; line-height: 1.1; }
.figures strong { color: var(--support); }
.figures input, strong, .stress, .none { padding-inline: 0.5rem; text-align: right; }
.none { color: var(--muted-foreground); }
