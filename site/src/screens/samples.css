.tray {
  --avocado-size: 2.6rem;
  display: grid;
  grid-template-columns: repeat(auto-fill, minmax(5.8rem, 1fr));
  gap: 1rem 0.4rem;
  padding: 0.4rem 0 0;
}

.tray li { display: grid; justify-items: center; margin: 0; }
.tray strong { margin-top: 0.3rem; }
.tray small { color: var(--muted-foreground); font-size: 0.72rem; }
.tray [data-ripeness="weak"] strong { color: var(--weak-text); }
