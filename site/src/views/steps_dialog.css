.steps { width: min(54rem, 100vw - 1.5rem); max-width: none; background: var(--sheet) }
header { display: flex; align-items: center; justify-content: space-between; gap: 1rem }
h2 { margin: 0; font-size: 1.35rem; overflow-wrap: anywhere }

ol { display: grid; grid-template-columns: minmax(0, 1fr); gap: 1rem; margin: 1rem 0 0; padding: 0; list-style: none; counter-reset: step }
li { --tone: var(--rearranged); margin: 0; counter-increment: step }
.stop { --tone: light-dark(#c02626, #ff8a80) }
.finish { --tone: var(--exact) }

.lined-up { display: flex; padding: 0.5rem 0.75rem; overflow-x: auto; border: 1px solid var(--border); border-radius: 0.45rem; background: var(--paper) }
.finish .lined-up { border-color: var(--tone) }
.column { display: grid; flex: none; grid-template-rows: 1.7rem 1.7rem; place-items: center }
.column.eyebrow { justify-items: start; margin-inline-end: 1rem }
.differs { padding-inline: 0.25rem; border-radius: 0.3rem }
.focus { background: color-mix(in srgb, var(--tone) 10%, var(--sheet)); box-shadow: inset 0 0 0 1.5px var(--tone) }

.move { margin: 0.4rem 0 0 }
.move::before {
  content: counter(step);
  display: inline-block;
  width: 1.4rem;
  margin-inline-end: 0.5rem;
  border-radius: 50%;
  background: var(--tone);
  color: var(--sheet);
  font: 700 0.78rem/1.4rem var(--font-sans);
  text-align: center;
}
.stop .move::before { content: "✕" }
.finish .move::before { content: "✓" }
