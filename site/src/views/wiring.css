.rearrangement { margin-top: 0.3rem; border: 1px solid var(--border); border-radius: 0.45rem; background: var(--paper) }

figure { display: grid; grid-template-columns: 5.8rem minmax(0, max-content); align-items: center; margin: 0; padding: 0.75rem }
.boxes, .argument { display: flex; min-width: 0 }
.boxes { width: 32rem; max-width: 100% }
.argument { flex-basis: 0; border-radius: 0.6rem }
.tuple { padding-block: 0.25rem; background: color-mix(in srgb, var(--tone) 18%, transparent) }

.box {
  flex: 1 1 0;
  align-content: center;
  min-width: 0;
  margin-inline: 0.25rem;
  padding: 0.2rem 0.25rem;
  border: 1px solid var(--tone);
  border-radius: 0.4rem;
  background: var(--sheet);
  font-size: 0.8rem;
  text-align: center;
}
.added { border-style: dashed; background: none }
.boxes:has(+ svg) .added::before { content: "you add"; display: block; color: var(--muted-foreground); font-size: 0.7rem }

svg { grid-column: 2; width: 100%; height: 2.3rem }
path { fill: none; stroke: var(--tone); stroke-width: 1.75; vector-effect: non-scaling-stroke }

p { display: flex; align-items: center; justify-content: space-between; margin: 0; padding: 0.2rem 0.3rem 0.2rem 0.75rem }
figure + p { border-top: 1px solid var(--border) }
.adapter { padding: 0; background: none; font-size: 0.85rem }

@media (width < 46rem) {
  figure { grid-template-columns: 3.9rem minmax(0, 1fr); padding-inline: 0.5rem 0.25rem }
  figure .eyebrow { font-size: 0.62rem }
}
