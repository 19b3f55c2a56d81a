.summary {
  display: grid;
  grid-template-columns: repeat(4, minmax(0, 1fr));
  gap: 0.9rem;
  padding: 1rem 0;
  border-radius: calc(var(--radius) * 1.4);
  background: linear-gradient(110deg, #22380f, #3f6b21);
  color: #f6f4d8;
}

.summary > div { padding: 0 1.5rem; }
dt { color: #d5e3b0; font-size: 0.88rem; }
dt a { color: inherit; text-decoration-color: #d5e3b088; }
dd { margin: 0; font-family: var(--font-heading); font-size: clamp(1.4rem, 3vw, 2rem); font-weight: 600; }

@media (max-width: 44rem) {
  .summary { grid-template-columns: repeat(2, minmax(0, 1fr)); }
  .summary > div { padding: 0 0 0 1rem; }
}
