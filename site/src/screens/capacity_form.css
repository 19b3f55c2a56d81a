.capacity { display: flex; flex-flow: row wrap; gap: 0.5rem; align-items: end; }
.capacity > * { margin: 0; }
label { width: 9rem; }
p { padding-bottom: 0.5rem; font-size: 0.85rem; }
.capacity:has(:user-invalid) p { color: var(--weak-text); font-weight: 600; }
