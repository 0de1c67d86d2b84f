.summary { display: grid; gap: 0.9rem; align-content: start; }
h2 { margin: 0; font-size: 1.7rem; letter-spacing: -0.02em; }
p, dl, dd { margin: 0; }
.progress, dt, dd { color: #c3cbe0; }
.segmented { justify-self: start; }

.verdict {
  padding-left: 0.7rem;
  border-left: 3px solid;
  color: var(--level);
  font-size: 1.05rem;
  font-weight: 600;
  line-height: 1.3;
}

.verdict.out { color: var(--out); }
.verdict.settling { color: #ffe2a8; }
dl { display: grid; gap: 0.5rem; }
dt { font-size: 0.8rem; font-weight: 400; }
strong { color: white; }
.offsets { display: flex; flex-wrap: wrap; gap: 0 0.55rem; }
.offsets span { font-size: 0.72rem; white-space: nowrap; }
.offsets strong { color: var(--support); font-size: 0.875rem; }

@media (max-width: 48rem) {
  .summary { grid-template-columns: minmax(0, 1fr) auto; gap: 0.5rem; min-height: 11rem; }
  h2 { font-size: 1.25rem; }
  .progress { font-size: 0.8rem; }
  .segmented { align-self: start; }
  .verdict, dl { grid-column: 1 / -1; font-size: 0.9rem; }
  dl { grid-template-columns: 1fr 1fr; gap: 0.25rem; }
  dl div:has(.offsets) { grid-column: 1 / -1; }

  /* A second verdict mustn't push the timeline from under a finger. */
  .summary.has-cast { min-height: 13rem; }
}

@media (max-height: 48rem) {
  .summary { gap: 0.45rem; }
  h2 { font-size: 1.25rem; }
  .verdict { font-size: 0.9rem; }
  dl { gap: 0.15rem; line-height: 1.25; }
}
