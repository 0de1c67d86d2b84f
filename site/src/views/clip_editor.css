.clip-editor { min-height: 3.2rem; outline: none; }
p { margin: 0; font-size: 0.85rem; }
.clip-note { flex: 1 1 9rem; line-height: 1.2; }
.toolbar input.short, input.short { width: 4.2rem; }
