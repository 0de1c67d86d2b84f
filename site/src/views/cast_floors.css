h2 .hint { margin-left: 0.4rem; font-weight: 400; }
.height { width: calc(100% - 0.2rem); min-width: calc(var(--characters) * 1ch + 0.9rem); height: 1.5rem; min-height: 0; padding: 0 0.3rem; color: var(--support); text-align: right; }
.misses { padding-left: 0.7rem; border-left: 3px solid var(--out); font-size: 0.85rem; }
.misses p { margin: 0; color: var(--out); font-weight: 600; }

.misses ul {
  display: grid;
  grid-template-columns: repeat(auto-fill, minmax(7.2rem, 1fr));
  margin: 0.2rem 0 0;
  padding: 0;
  font-size: 0.8rem;
  list-style: none;
}
