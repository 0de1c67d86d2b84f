.clip {
  position: absolute;
  inset-block: 3px;
  display: flex;
  align-items: center;
  gap: 0;
  min-width: 0.9rem;
  min-height: 0;
  padding: 0;
  border-radius: 5px;
  background: var(--clip);
  box-shadow: inset 0 0 0 1px #0b1020;
  color: #10162a;
  font-size: 0.78rem;
  font-weight: 600;
  cursor: grab;
  container-type: inline-size;
}

.clip[data-lane="pour"] { --clip: #cfd8e6; }
.clip[data-lane="west_cladding"] { --clip: #ffc45e; }
.clip[data-lane="east_cladding"] { --clip: #d5a4ff; }
.clip[data-lane="pause"] { --clip: #5a6683; color: white; }

/* A number that's cut short reads as another. So a part of the label that doesn't fit wraps onto a
   line that's hidden: first the noun, and then the rest, which leaves the empty ::before. */
.words { display: flex; flex: 1; flex-flow: row-reverse wrap; justify-content: flex-end; min-width: 0; height: 1.4em; margin-left: 0.4rem; overflow: clip; line-height: 1.4; white-space: pre; }
.words::before { content: ""; height: 100%; }
.noun { order: 1; }

@container (max-width: 6rem) {
  .noun { display: none; }
}

@container (max-width: 4rem) {
  .words { margin-inline: 0.2rem -0.25rem; }
}

.clip[aria-pressed="true"] { z-index: 1; outline: 2px solid white; outline-offset: 1px; }
.clip, .flag { touch-action: pan-y; }
.clip.idle { opacity: 0.5; }
.edge { position: relative; flex: none; align-self: stretch; width: min(0.7rem, 40%); cursor: ew-resize; }
.edge::after { content: ""; position: absolute; inset: 5px 3px 5px auto; width: 4px; border-inline: 1px solid; opacity: 0.55; }

.target-line { position: absolute; inset-block: 0; border-left: 1px solid var(--target); pointer-events: none; }

.flag {
  position: absolute;
  bottom: 100%;
  display: flex;
  align-items: center;
  gap: 0.25rem;
  width: auto;
  min-height: 0;
  padding: 0.1rem 0.5rem;
  border-radius: 5px;
  background: var(--target);
  color: #10162a;
  font-size: 0.78rem;
  font-weight: 600;
  white-space: nowrap;
  cursor: grab;
}

/* A pause is usually too short to hold its words. */
.clip[data-lane="pause"] { justify-content: end; }
.clip[data-lane="pause"] .words { position: absolute; left: 100%; width: max-content; margin-left: 0.4rem; color: var(--muted-foreground); pointer-events: none; }
