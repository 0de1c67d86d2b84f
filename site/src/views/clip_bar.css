.clip {
  position: absolute;
  inset-block: 3px;
  display: flex;
  align-items: center;
  min-width: 0.9rem;
  min-height: 0;
  padding: 0;
  border-radius: 5px;
  background: var(--clip);
  box-shadow: inset 0 0 0 1px #0b1020;
  color: #10162a;
  font-size: 0.78rem;
  font-weight: 600;
  cursor: grab;
}

.clip[data-lane="pour"] { --clip: #cfd8e6; }
.clip[data-lane="west_cladding"] { --clip: #ffc45e; }
.clip[data-lane="east_cladding"] { --clip: #d5a4ff; }
.clip[data-lane="pause"] { --clip: #5a6683; color: white; }

.words { flex: 1; min-width: 0; margin-left: 0.4rem; overflow: hidden; text-align: left; white-space: nowrap; }
.clip[aria-pressed="true"] { z-index: 1; outline: 2px solid white; outline-offset: 1px; }
