@import "stet/look";

@palette { color: #6fb1ff; gray: cool }

:root {
  color-scheme: dark;
  --font-size: 14px;
  --level: #8ff0c0;
  --out: #ff8272;
  --target: #8ff0c0;
  --cast: #9db4d8;
  --line: #ffffff1c;
}

/* Each support has one color, wherever it's shown. */
.west { --support: #ffc45e; }
.core { --support: #6fc0ff; }
.east { --support: #d5a4ff; }

/* The page is always at dusk, like its picture. The light colors are for paper. */
:root, .app {
  --background: light-dark(white, #121a2b);
  --card: light-dark(white, #182238);
  --popover: light-dark(white, #1c2740);
  --muted: light-dark(#f4f6fa, #222e4a);
  --secondary: light-dark(#f4f6fa, #222e4a);
  --accent: light-dark(#f4f6fa, #222e4a);
  --border: var(--line);
}

.app {
  display: grid;
  grid-template-columns: minmax(0, 1fr);
  grid-template-rows: auto minmax(0, 1fr);
  height: 100dvh;
  min-height: 41rem;
  background: var(--background);
  font-variant-numeric: tabular-nums;
}

.top {
  display: flex;
  align-items: center;
  gap: 0.5rem;
  padding: 0.5rem 1rem;
  border-bottom: 1px solid var(--line);
}

.top h1 { margin: 0; font-size: 1.15rem; }

main {
  display: grid;
  grid-template: "stage panel" minmax(0, 1fr) "timeline panel" auto / minmax(0, 1fr) 27rem;
}

/* A row of controls, whose labels stand beside their fields. */
.toolbar { display: flex; flex-wrap: wrap; align-items: center; gap: 0.4rem 0.9rem; padding: 0.45rem 1rem; }
.toolbar label { display: flex; align-items: center; gap: 0.45rem; white-space: nowrap; font-weight: 400; }
.toolbar input { width: auto; }
.play { width: 5.5rem; }
.tagline { margin: 0 0 0 0.6rem; }
.top .end { margin-left: auto; }

/* The panel beside the tower. */
.panel { grid-area: panel; display: flex; flex-direction: column; min-height: 0; padding: 0.4rem 1rem 1rem; border-left: 1px solid var(--line); }
.topic { display: flex; flex: 1; flex-direction: column; gap: 0.75rem; min-height: 0; margin: 0 -4px; padding: 0.9rem 4px 0; overflow-y: auto; }
.topic > * { flex: none; margin-block: 0; }
.topic h2 { font-size: 1rem; }
.hint { color: var(--muted-foreground); font-size: 0.85rem; line-height: 1.35; }
.pair { display: grid; grid-auto-flow: column; grid-auto-columns: minmax(0, 1fr); gap: 0.75rem; }
.topic .sheet { flex: 0 1 auto; min-height: 6rem; max-height: 100%; margin-inline: 0; padding-inline: 0; }

/* The columns share the width evenly, but none is narrower than its figures. If they don't all fit,
   the table scrolls sideways. */
.sheet table { table-layout: auto !important; min-width: 0 !important; }
.sheet th { width: calc(100% / 5) !important; }
.sheet:has(th:nth-child(6)) th { width: calc(100% / 6) !important; }
.sheet th, .sheet td { padding: 0.3rem 0.375rem 0.3rem 0; height: auto; font-size: 0.9rem; }
.sheet th { font-size: 0.8rem; }
.sheet th button { max-width: none !important; }
.sheet :is(.west, .core, .east) { color: var(--support); }
.sheet .out { color: var(--out); font-weight: 600; }
.goal { grid-auto-flow: row; grid-template-columns: minmax(0, 2.2fr) minmax(0, 1.5fr) minmax(0, 1fr) minmax(0, 1.15fr); gap: 0.5rem; white-space: nowrap; }
.topic h2 .hint { margin-left: 0.4rem; font-weight: 400; }

/* Two tables would squeeze each other, so the panel scrolls instead. */
.topic:has(.cast) .sheet { flex: none; max-height: 30rem; }
.topic .sheet.survey { min-height: 12rem; }
.sheet input { width: calc(100% - 0.2rem); min-width: calc(var(--characters) * 1ch + 0.9rem); height: 1.5rem; min-height: 0; padding: 0 0.3rem; text-align: right; }
.misses { padding-left: 0.7rem; border-left: 3px solid var(--out); font-size: 0.85rem; }
.misses p { margin: 0; color: var(--out); font-weight: 600; }

.misses ul {
  display: grid;
  grid-template-columns: repeat(auto-fill, minmax(7.2rem, 1fr));
  margin: 0.2rem 0 0;
  padding: 0;
  font-size: 0.8rem;
  list-style: none;
}

.overload { margin: 0.75rem 0 0; }

dialog.help { width: min(40rem, 94vw); max-width: none; }
.help h2 { outline: none; }

/* In a narrow window the panel goes under the timeline, and the page scrolls. */
@media (max-width: 72rem) {
  .app { height: auto; }
  main { grid-template: "stage" auto "timeline" auto "panel" auto / minmax(0, 1fr); }
  .panel { border-top: 1px solid var(--line); border-left: 0; }
  .topic { max-width: 40rem; }
  .topic .sheet { max-height: 70vh; }
  .tagline { display: none; }
}

@media (max-width: 40rem) {
  .top { gap: 0; padding-right: 0.3rem; }
  .top h1 { font-size: 0.95rem; line-height: 1.15; }
  .toolbar { column-gap: 0.6rem; }
  .goal { grid-template-columns: repeat(2, minmax(0, 1fr)); }
  .sheet td { font-size: 0.78rem; }
  .sheet th { font-size: 0.72rem; }
}

/* Only the sorted column keeps its arrow, which leaves the room to the figures. */
@media (max-width: 24rem) {
  .sheet th:not([aria-sort]) svg { display: none; }
}
