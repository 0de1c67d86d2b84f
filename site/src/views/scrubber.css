.ruler { position: relative; overflow: hidden; height: var(--lane-height); background: #ffffff0d; }

.tick {
  position: absolute;
  bottom: 0;
  padding: 0 0 0.3rem 0.3rem;
  border-left: 1px solid #ffffff40;
  color: var(--muted-foreground);
  font-size: 0.75rem;
  line-height: 1.1;
  pointer-events: none;
}

.tick.year { color: var(--foreground); }

@media (max-width: 40rem) {
  .tick { font-size: 0.62rem; padding-left: 2px; }
  .tick:nth-child(even) { display: none; }
}
