.panel { grid-area: panel; display: flex; flex-direction: column; min-height: 0; padding: 0.4rem 1rem 1rem; border-left: 1px solid var(--line); }
.topic { display: flex; flex: 1; flex-direction: column; gap: 0.75rem; min-height: 0; margin: 0 -4px; padding: 0.9rem 4px 0; overflow-y: auto; }
.topic > :global(*) { flex: none; margin-block: 0; }
.topic :global(h2) { font-size: 1rem; }
.overload { margin: 0.75rem 0 0; }

/* In a narrow window the panel is under the timeline. */
@media (max-width: 72rem) {
  .panel { border-top: 1px solid var(--line); border-left: 0; }
  .topic { max-width: 40rem; }
}
