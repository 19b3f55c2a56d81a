.notice { display: flex; flex-wrap: wrap; gap: 0.3rem 1rem; justify-content: space-between; align-items: center; padding: 0.45rem 0.5rem 0.45rem 0.9rem; border-radius: var(--radius); border: 1px dashed var(--input); font-size: 0.9rem; }
.notice p { margin: 0; }
.problem { border: 0; background: var(--destructive-soft); }
