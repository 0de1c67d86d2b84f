.pair.goal { grid-auto-flow: row; grid-template-columns: minmax(0, 2.2fr) minmax(0, 1.5fr) minmax(0, 1fr) minmax(0, 1.15fr); gap: 0.5rem; white-space: nowrap; }

@media (max-width: 40rem) {
  .pair.goal { grid-template-columns: repeat(2, minmax(0, 1fr)); }
}
