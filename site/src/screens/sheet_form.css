.sheet {
  --sheet-columns: 2rem minmax(0, 1fr) minmax(0, 1fr) 5.4rem;
  --sheet-gap: 0.6rem;
  display: grid;
  grid-template-columns: repeat(auto-fit, minmax(min(100%, 24rem), 1fr));
  gap: 1rem;
  align-items: start;
  max-width: none;
}

label { max-width: 14rem; }
.headings { display: grid; grid-template-columns: var(--sheet-columns); gap: var(--sheet-gap); color: var(--muted-foreground); font-size: 0.82rem; }
.headings :is(:nth-child(2), :nth-child(3)) { text-align: right; }
ol { display: grid; gap: 0.4rem; padding: 0; }
.ghost { align-self: start; }
.result { position: sticky; top: 4.5rem; }
.result :global(.spread) { align-self: center; max-width: 22rem; }

/* On a phone, the other columns give way so that the longest weight still shows in full. */
@media (max-width: 25rem) {
  .sheet { --sheet-columns: 1.8rem minmax(0, 1fr) minmax(0, 1fr) 3.5rem; --sheet-gap: 0.25rem; }
  .headings { align-items: end; }
  .headings :last-child { text-align: center; }
}
