.weeks { --week-gap: clamp(3px, 1vw, 0.8rem); display: grid; grid-template-columns: repeat(8, minmax(0, 1fr)); gap: var(--week-gap); padding: 1.6rem 0 0; }
.weeks li { display: block; margin: 0; text-align: center; }
.pile { position: relative; display: flex; flex-direction: column-reverse; height: 18rem; border-bottom: 2px solid var(--border); }
.pile > * { flex: none; }
.capacity-mark { position: absolute; inset-inline: calc(var(--week-gap) / -2); border-top: 2px dashed var(--weak); pointer-events: none; }
.total { z-index: 1; align-self: center; margin-bottom: 0.2rem; background: var(--card); font-size: clamp(0.68rem, 2vw, 1rem); white-space: nowrap; }
.when { display: block; margin-top: 0.4rem; color: var(--muted-foreground); font-size: clamp(0.68rem, 2vw, 0.88rem); }

.lot { container-type: size; display: grid; place-items: center; overflow: hidden; border-radius: 6px; box-shadow: inset 0 0 0 1px var(--card); font-size: 0.8rem; line-height: 1.15; text-decoration: none; }
.lot:hover { filter: brightness(1.08); }
.lot span { padding: 0 0.3rem; }
@container (height < 1.1rem) or (width < 4.5rem) { .lot span { display: none; } }

.picked { background: #7d5a38; color: white; }
[data-certainty="cleared"] { background: #3f6b21; color: white; }
[data-certainty="passed"] { background: #b3cc68; color: #1d2a0e; }
[data-certainty="forecast"] { background: repeating-linear-gradient(135deg, #f3dd8e 0 6px, #ecd070 6px 12px); color: #3a2e05; }

.key { display: flex; flex-wrap: wrap; gap: 0.3rem 1.2rem; color: var(--muted-foreground); font-size: 0.85rem; }
.key i { display: inline-block; width: 0.9rem; height: 0.9rem; margin-right: 0.4rem; border-radius: 3px; vertical-align: -0.12rem; }
.key .capacity-key { width: 1.4rem; height: 0; border-top: 2px dashed var(--weak); border-radius: 0; vertical-align: middle; }
