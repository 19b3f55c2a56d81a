.notice { display: flex; flex-wrap: wrap; gap: 0.3rem 1rem; justify-content: space-between; align-items: center; padding: 0.45rem 0.5rem 0.45rem 0.9rem; border-radius: var(--radius); background: #dcb53c30; font-size: 0.9rem; }
.notice p { margin: 0; }
.notice :is(button, .button) { background: var(--card); }
.problem { background: var(--destructive-soft); }
