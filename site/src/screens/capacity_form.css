.capacity { display: flex; flex-flow: row wrap; gap: 0.5rem; }
.capacity > * { align-self: end; margin: 0; }
label { width: 9rem; }
p { flex-basis: 100%; font-size: 0.85rem; }
