.summary { display: grid; gap: 0.9rem; align-content: start; }
h2 { margin: 0; font-size: 1.7rem; letter-spacing: -0.02em; }
p, dl, dd { margin: 0; }
.progress, dt, dd { color: #c3cbe0; }
.segmented { justify-self: start; }

.verdict {
  padding-left: 0.7rem;
  border-left: 3px solid;
  color: var(--level);
  font-size: 1.05rem;
  font-weight: 600;
  line-height: 1.3;
}

.verdict.out { color: var(--out); }
dl { display: grid; gap: 0.5rem; }
dt { font-size: 0.8rem; font-weight: 400; }
strong { color: white; }
.offsets strong { margin-right: 0.5rem; color: var(--support); }
