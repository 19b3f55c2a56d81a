.weeks { display: grid; grid-template-columns: repeat(8, minmax(0, 1fr)); gap: clamp(3px, 1vw, 0.8rem); padding: 1.6rem 0 0; }
.weeks li { display: block; margin: 0; text-align: center; }
.pile { display: flex; flex-direction: column-reverse; height: 18rem; border-bottom: 2px solid var(--border); }
.pile > * { flex: none; }
.total { padding-bottom: 0.2rem; font-size: clamp(0.68rem, 2vw, 1rem); white-space: nowrap; }
.when { display: block; margin-top: 0.4rem; color: var(--muted-foreground); font-size: clamp(0.68rem, 2vw, 0.88rem); }

.lot { container-type: size; display: grid; place-items: center; overflow: hidden; border-radius: 6px; box-shadow: inset 0 0 0 1px var(--card); font-size: 0.8rem; line-height: 1.15; text-decoration: none; }
.lot:hover { filter: brightness(1.08); }
.lot span { padding: 0 0.3rem; }
@container (height < 1.1rem) or (width < 4.5rem) { .lot span { display: none; } }

.picked { background: #7d5a38; color: white; }
[data-certainty="cleared"] { background: #3f6b21; color: white; }
[data-certainty="passed"] { background: #b3cc68; color: #1d2a0e; }
[data-certainty="forecast"] { background: repeating-linear-gradient(135deg, #f3dd8e 0 6px, #ecd070 6px 12px); color: #3a2e05; }

.key { display: flex; flex-wrap: wrap; gap: 0.3rem 1.2rem; color: var(--muted-foreground); font-size: 0.85rem; }
.key i { display: inline-block; width: 0.9rem; height: 0.9rem; margin-right: 0.4rem; border-radius: 3px; vertical-align: -0.12rem; }
