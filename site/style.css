@import "stet/look";

@palette { color: #3f6b21; gray: warm }

:root {
  --radius: 10px;
  --font-heading: "Iowan Old Style", "Palatino Linotype", Palatino, Georgia, "Liberation Serif", serif;
  --page: light-dark(#faf8f0, #171912);

  /* A fruit is weak below the lower limit, fair between the two, and mature from the higher. */
  --weak: light-dark(#c8502a, #f08a63);
  --weak-text: light-dark(#a83c19, #f5a080);
  --fair: light-dark(#a3bd55, #c3d67f);
  --mature: light-dark(#3f6b21, #6fae42);
}

[data-stage="growing"] { --stage: #8fb8a0; }
[data-stage="sampled"] { --stage: #dcb53c; }
[data-stage="cleared"] { --stage: #5b9a2f; }
[data-stage="picked"] { --stage: #9a7450; }

body, .shell { background: var(--page); }
.shell > main.flow { display: flex; flex-direction: column; gap: 1rem; max-width: 84rem; padding-top: 1.2rem; }
.shell > main.flow > :not(dialog) { margin-block: 0; }
@media (min-width: 60rem) { .shell > header { padding-inline: max(2.5rem, 50vw - 39.5rem); } }
/* A small tablet's larger text leaves the date no room, and it would make the page scroll sideways. */
@media (pointer: coarse) and (max-width: 53rem) { .shell > header .wide-only { display: none; } }
.brand { font-family: var(--font-heading); font-size: 1.2rem; }
h1 { font-size: 2rem; overflow-wrap: anywhere; }

/* A part of a screen, on a card of its own. */
main .panel {
  display: flex;
  margin: 0;
  flex-direction: column;
  gap: 0.9rem;
  min-width: 0;
  padding: clamp(0.9rem, 2.5vw, 1.4rem);
  border: 1px solid var(--border);
  border-radius: calc(var(--radius) * 1.4);
  background: var(--panel, var(--card));
}

.panel :is(thead th, tr:not(:hover, :has([aria-current])) > td) { background: var(--card); }
main .panel > :not(dialog) { margin-block: 0; }
.panel > header { display: flex; flex-wrap: wrap; gap: 0.5rem 0.8rem; align-items: center; }
.panel h2 { margin: 0; font-family: var(--font-heading); font-size: 1.3rem; }

/* Fields that sit two to a line. */
.pair { display: grid; grid-template-columns: repeat(2, minmax(0, 1fr)); gap: 0.9rem; align-items: end; }

/* Panels of one size, as many to a line as fit. */
.tiles { display: grid; grid-template-columns: repeat(auto-fill, minmax(min(100%, 20rem), 1fr)); gap: 1rem; }
main .tiles .panel > .row { margin-top: auto; }

/* A slip or a picking list is drawn in its screen's header. The rest would be printed after it, as blank sheets. */
@media print { main:has(.slip, .picking-list) > :not(header) { display: none; } }
