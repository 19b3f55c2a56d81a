.sampling { display: flex; flex-wrap: wrap; gap: 1rem; align-items: start; }
.lists { display: grid; flex: 1 1 19rem; gap: 1rem; min-width: 0; }
.sampling > .panel { flex: 3 1 38rem; }

.stop { display: grid; gap: 0.5rem; padding-top: 0.8rem; border-top: 1px solid var(--border); }
.stop :is(h3, p) { margin: 0; overflow-wrap: anywhere; }
.stop h3 a { color: inherit; text-decoration-color: var(--input); }
.stop p { font-size: 0.88rem; }

.calendar { display: grid; grid-template-columns: repeat(7, minmax(0, 1fr)); gap: 4px; padding: 0; }
.calendar li { display: flex; flex-direction: column; gap: 3px; margin: 0; padding: 0.35rem; }
.calendar [data-day] { min-height: 5.6rem; border-radius: 8px; background: var(--page); }
.calendar .past { background: none; }
.calendar [aria-current] { box-shadow: inset 0 0 0 2px var(--mature); }
.weekday, .date { color: var(--muted-foreground); font-size: 0.78rem; }
[aria-current] .date { color: var(--primary-text); font-weight: 650; }

.call { padding: 0.2rem 0.4rem; border: 1px dashed #b18c17; border-radius: 6px; background: #dcb53c38; color: inherit; font-size: 0.8rem; line-height: 1.25; text-decoration: none; overflow-wrap: anywhere; }
.call.booked { border: 1px solid var(--mature); background: #5b9a2f38; }
.key { display: flex; flex-wrap: wrap; gap: 0.5rem; }

/* A phone gets a list of just the days that have visits. */
@media (max-width: 40rem) {
  .calendar { grid-template-columns: minmax(0, 1fr); }
  .calendar li:not(:has(.call)) { display: none; }
  .calendar [data-day] { min-height: 0; padding: 0.6rem; }
  .call { padding: 0.5rem; font-size: 0.95rem; }
}
