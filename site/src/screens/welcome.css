.welcome { display: grid; justify-items: center; gap: 0.9rem; padding: 4rem 1rem; text-align: center; }
.welcome > * { margin: 0; }
.fruit { --avocado-size: 4rem; display: flex; gap: 1rem; }
h2 { font-family: var(--font-heading); font-size: 1.6rem; }
