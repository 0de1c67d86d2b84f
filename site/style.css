@import "stet/look";

@palette { color: #6fb1ff; gray: cool }

:root {
  color-scheme: dark;
  --font-size: 14px;
  --level: #8ff0c0;
  --out: #ff8272;
  --target: #8ff0c0;
  --cast: #9db4d8;
  --line: #ffffff1c;
}

/* Each support has one color, wherever it's shown. */
.west { --support: #ffc45e; }
.core { --support: #6fc0ff; }
.east { --support: #d5a4ff; }

/* The page is always at dusk, like its picture. The light colors are for paper. */
:root, .app {
  --background: light-dark(white, #121a2b);
  --card: light-dark(white, #182238);
  --popover: light-dark(white, #1c2740);
  --muted: light-dark(#f4f6fa, #222e4a);
  --secondary: light-dark(#f4f6fa, #222e4a);
  --accent: light-dark(#f4f6fa, #222e4a);
  --border: var(--line);
}

.app {
  display: grid;
  grid-template-columns: minmax(0, 1fr);
  grid-template-rows: auto minmax(0, 1fr);
  height: 100dvh;
  min-height: 41rem;
  background: var(--background);
  font-variant-numeric: tabular-nums;
}

.top {
  display: flex;
  align-items: center;
  gap: 0.5rem;
  padding: 0.5rem 1rem;
  border-bottom: 1px solid var(--line);
}

.top h1 { margin: 0; font-size: 1.15rem; }

main {
  display: grid;
  grid-template: "stage panel" minmax(0, 1fr) "timeline panel" auto / minmax(0, 1fr) 27rem;
}

/* A row of controls, whose labels stand beside their fields. */
.toolbar { display: flex; flex-wrap: wrap; align-items: center; gap: 0.4rem 0.9rem; padding: 0.45rem 1rem; }
.toolbar label { display: flex; align-items: center; gap: 0.45rem; white-space: nowrap; font-weight: 400; }
.toolbar input { width: auto; }
.play { width: 5.5rem; }
.tagline { margin: 0 0 0 0.6rem; }
.top .end { margin-left: auto; }

/* A note in small print, and fields that stand side by side. */
.hint { color: var(--muted-foreground); font-size: 0.85rem; line-height: 1.35; }
.pair { display: grid; grid-auto-flow: column; grid-auto-columns: minmax(0, 1fr); gap: 0.75rem; }

dialog.help { width: min(40rem, 94vw); max-width: none; }
.help h2 { outline: none; }

/* In a narrow window the panel goes under the timeline, and the page scrolls. */
@media (max-width: 72rem) {
  .app { height: auto; }
  main { grid-template: "stage" auto "timeline" auto "panel" auto / minmax(0, 1fr); }
  .tagline { display: none; }
}

@media (max-width: 40rem) {
  .top { gap: 0; padding-right: 0.3rem; }
  .top h1 { font-size: 0.95rem; line-height: 1.15; }
  .toolbar { column-gap: 0.6rem; }
}
