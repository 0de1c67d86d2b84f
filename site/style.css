@import "stet/look";

@palette { color: #6fb1ff; gray: cool }

:root {
  color-scheme: dark;
  --font-size: 14px;
  --level: #8ff0c0;
  --out: #ff8272;
  --target: #8ff0c0;
  --panel: #121a2b;
  --line: #ffffff1c;
}

/* Each support has one color, wherever it's shown. */
.west { --support: #ffc45e; }
.core { --support: #6fc0ff; }
.east { --support: #d5a4ff; }

.app {
  display: grid;
  grid-template-rows: auto minmax(0, 1fr);
  height: 100dvh;
  min-height: 42rem;
  background: var(--panel);
  font-variant-numeric: tabular-nums;
}

.top {
  display: flex;
  align-items: center;
  gap: 0.5rem;
  padding: 0.5rem 1rem;
  border-bottom: 1px solid var(--line);
}

.top h1 { margin: 0; font-size: 1.15rem; }

main {
  display: grid;
  grid-template: "stage panel" minmax(0, 1fr) "timeline panel" auto / minmax(0, 1fr) 27rem;
}

/* A row of controls, whose labels stand beside their fields. */
.toolbar { display: flex; flex-wrap: wrap; align-items: center; gap: 0.4rem 0.9rem; padding: 0.45rem 1rem; }
.toolbar label { display: flex; align-items: center; gap: 0.45rem; white-space: nowrap; font-weight: 400; }
.toolbar input { width: auto; }
.play { width: 5.5rem; }
.tagline { margin: 0 0 0 0.6rem; }
.top .end { margin-left: auto; }
