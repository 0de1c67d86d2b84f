:global(.topic) .sheet { flex: 0 1 auto; min-height: 6rem; max-height: 100%; margin-inline: 0; padding-inline: 0; }

/* Two tables would squeeze each other, so the panel scrolls instead. */
:global(.topic:has(.cast)) .sheet { flex: none; max-height: 30rem; }

/* The columns share the width evenly, but none is narrower than its figures. If they don't all fit,
   the table scrolls sideways. These override data_table's fixed layout, its least width for a
   table, and the widths that it gives the headings and their buttons. */
.sheet :global(table) { table-layout: auto; min-width: 0; }
.sheet :global(th) { width: calc(100% / 5); }
.sheet:has(:global(th:nth-child(6))) :global(th) { width: calc(100% / 6); }
.sheet :global(th button) { max-width: none; }

.sheet :global(th), .sheet :global(td) { padding: 0.3rem 0.375rem 0.3rem 0; height: auto; font-size: 0.9rem; }
.sheet :global(th) { font-size: 0.8rem; }
.west, .core, .east { color: var(--support); }
.sheet :global(.out) { color: var(--out); font-weight: 600; }

@media (max-width: 72rem) {
  :global(.topic) .sheet { max-height: 70vh; }
}

@media (max-width: 40rem) {
  .sheet :global(td) { font-size: 0.78rem; }
  .sheet :global(th) { font-size: 0.72rem; }
}

/* Only the sorted column keeps its arrow, which leaves the room to the figures. */
@media (max-width: 24rem) {
  .sheet :global(th:not([aria-sort]) svg) { display: none; }
}
