.stage {
  grid-area: stage;
  display: grid;
  /* The last two columns are as wide as their drawings' view boxes, so their floors line up. */
  grid-template: minmax(0, 1fr) / 16.5rem minmax(0, 400fr) minmax(0, 310fr);
  overflow: hidden;
  background: linear-gradient(#0e1730, #1b2a52 45%, #4b416e 78%, #a4636a 96%);
}

.words { z-index: 1; display: flex; flex-direction: column; gap: 0.9rem; padding: 1.2rem 0 0 1rem; background: linear-gradient(90deg, #0e1730c0, #0e173080 60%, transparent); }
.words label { gap: 0.1rem; max-width: 15rem; margin: auto 0 0.5rem; color: #c3cbe0; font-size: 0.8rem; font-weight: 400; }
.chart { z-index: 1; }
.stage :global(svg.tower), .stage :global(svg.profile) { display: block; width: 100%; height: 100%; }

@media (max-width: 72rem) {
  .stage { grid-template-rows: 30rem; }
}

/* On a phone the tower stays next to the timeline that moves it. */
@media (max-width: 48rem) {
  .stage { grid-template: "words words" auto "scene chart" auto / minmax(0, 400fr) minmax(0, 310fr); }
  .words { grid-area: words; gap: 0.5rem; padding: 0.8rem 1rem 0; background: none; }
  .words label { grid-template-columns: 1fr 1fr; align-items: center; max-width: none; }
  .scene { grid-area: scene; }
  .chart { grid-area: chart; }
}

@media (max-height: 48rem) {
  .words { gap: 0.4rem; padding-top: 0.6rem; }
}
