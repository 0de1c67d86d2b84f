.stage {
  grid-area: stage;
  display: grid;
  /* The last two columns are as wide as their drawings' view boxes, so their floors line up. */
  grid-template: minmax(0, 1fr) / 16.5rem minmax(0, 400fr) minmax(0, 310fr);
  overflow: hidden;
  background: linear-gradient(#0e1730, #1b2a52 45%, #4b416e 78%, #a4636a 96%);
}

.words { z-index: 1; display: flex; flex-direction: column; gap: 0.9rem; padding: 1.2rem 0 0 1rem; }
.words label { gap: 0.1rem; max-width: 13rem; color: #c3cbe0; font-size: 0.8rem; font-weight: 400; }
.chart { z-index: 1; }
.stage :global(svg.tower), .stage :global(svg.profile) { display: block; width: 100%; height: 100%; }
