.timeline { grid-area: timeline; --lane-height: 1.8rem; --history-height: 4.4rem; min-width: 0; border-top: 1px solid var(--line); }
.board { display: grid; grid-template-columns: 9.5rem minmax(0, 1fr); padding: 1.2rem 1rem 0.6rem 0; user-select: none; }
.head, .lane { height: var(--lane-height); }
.head { display: flex; align-items: center; justify-content: space-between; padding: 0 0.3rem 0 1rem; font-size: 0.85rem; }
.tracks { position: relative; background: #0c1220; }
.lane { position: relative; border-bottom: 1px solid #ffffff10; }

.afterward, .stoppage, .playhead { position: absolute; inset-block: 0; pointer-events: none; }
.afterward { right: 0; border-left: 1px dashed #ffffff40; background: linear-gradient(90deg, #ffffff0a, #ffffff00); }
/* The words are under the tracks, where no line can cross them. */
.afterward span { position: absolute; top: 100%; right: 0; color: var(--muted-foreground); font-size: 0.72rem; line-height: 1.3; white-space: nowrap; }

.stoppage {
  top: var(--lane-height);
  bottom: auto;
  height: calc(3 * var(--lane-height));
  background: repeating-linear-gradient(135deg, #0c122038 0 3px, #5a668338 3px 6px);
}

/* The pouring that's done is boxed and shaded, like the count beside its lane. */
.cast-so-far, .cast-count { border: 1px solid var(--cast); border-radius: 4px; background: #3d69b060; }
.cast-so-far { position: absolute; z-index: 1; top: var(--lane-height); left: 0; height: var(--lane-height); border-right-width: 3px; pointer-events: none; }
.cast-count { display: inline-block; padding: 0 0.2rem; color: white; font-size: 0.68rem; white-space: nowrap; }

.playhead { z-index: 2; width: 2px; margin-left: -1px; background: white; }

.playhead::before {
  content: "";
  position: absolute;
  left: -6px;
  border: 7px solid transparent;
  border-top: 10px solid white;
}
.lane { outline: none; }
.head button { width: 1.6rem; height: 1.6rem; min-height: 0; }

@media (max-width: 40rem) {
  .board { grid-template-columns: 6.4rem minmax(0, 1fr); padding-right: 0.5rem; }
  .head { padding: 0 0 0 0.5rem; font-size: 0.72rem; line-height: 1; }
  .afterward span { display: none; }
}

@media (max-height: 48rem) {
  .timeline { --lane-height: 1.55rem; --history-height: 3.2rem; }
  .board { padding-top: 0.9rem; }
}
