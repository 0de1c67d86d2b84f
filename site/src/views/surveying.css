form { display: grid; gap: 0.5rem; }
form button { justify-self: start; }
textarea { max-height: 9rem; }
p { margin: 0; }

.surveys { display: grid; grid-template-columns: repeat(auto-fill, minmax(7.8rem, 1fr)); max-height: 7.3rem; padding: 0; overflow-y: auto; outline: none; list-style: none; }
.surveys li { display: flex; margin: 0; }
.surveys [aria-pressed] { padding-inline: 0.4rem; }
.surveys [aria-pressed="true"] { background: var(--accent); box-shadow: inset 0 0 0 1px var(--cast); }

.shares { display: flex; gap: 1.2rem; }
.shares strong { color: var(--support); font-size: 1.15rem; }

:global(.topic) .sheet.survey { min-height: 12rem; }
.survey :is(.west, .core, .east) { color: var(--support); }
