.stages { display: grid; grid-template-columns: repeat(4, minmax(0, 1fr)); gap: 0.9rem; }
@media (max-width: 68rem) { .stages { grid-template-columns: repeat(2, minmax(0, 1fr)); } }
@media (max-width: 36rem) { .stages { grid-template-columns: minmax(0, 1fr); } }

.stages > section {
  display: flex;
  flex-direction: column;
  gap: 0.6rem;
  margin: 0;
  padding: 0.7rem;
  border: 0;
  border-top: 4px solid var(--stage);
  border-radius: var(--radius);
  background: color-mix(in oklab, var(--stage) 13%, var(--page));
}

section > header { display: flex; justify-content: space-between; align-items: baseline; padding: 0 0.2rem; }
section > header span { color: var(--muted-foreground); font-size: 0.88rem; }
h2 { margin: 0; font-size: 1.15rem; }
.nothing { margin: 0.2rem; color: var(--muted-foreground); font-size: 0.88rem; }

.cards { flex: 1; align-content: start; gap: 0.6rem; min-height: 3rem; }
.cards > :global(li) { position: relative; padding: 0.8rem; background: var(--card); box-shadow: 0 1px 2px #0001; }
.cards :global(.sortable-handle) { position: absolute; top: 0.45rem; right: 0.3rem; }
input[type="search"] { flex: 1 1 10rem; width: 14rem; }
