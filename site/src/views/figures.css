.figures { display: grid; grid-template-columns: minmax(0, 2fr) repeat(3, 1fr); gap: 0.45rem; align-items: center; }
.figures small { display: block; color: var(--muted-foreground); font-size: 0.75rem; line-height: 1.1; }
.figures strong { color: var(--support); }
.figures input, strong, .stress, .none { padding-inline: 0.5rem; text-align: right; }
/* A load has up to five digits. */
.figures input { width: 100%; min-width: calc(5ch + 1.3rem); }
.none { color: var(--muted-foreground); }

@media (max-width: 24rem) {
  .figures { column-gap: 0.25rem; }
  .figures input, strong, .stress, .none { padding-inline: 0.25rem; }
  .figures input { min-width: calc(5ch + 0.8rem); }
}
