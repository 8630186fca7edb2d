.matches { display: grid; grid-template-columns: 13rem minmax(0, 1fr); align-items: start; gap: 1rem 2rem }
.facets, .results { display: grid; grid-template-columns: minmax(0, 1fr); gap: 0.6rem }
.facets { gap: 1rem; outline: 0 }
/* Under a name there may be nothing to count or to tick. */
.facets:empty { display: none }
.facets:empty + .results { grid-column: 1 / -1 }
p { margin: 0; color: var(--muted-foreground) }
b { color: var(--foreground); font: 700 1.35rem var(--font-heading) }

fieldset { display: block; min-width: 0; margin: 0; padding: 0; border: 0 }
legend { margin-bottom: 0.25rem; padding: 0 }
label { display: flex; align-items: center; gap: 0.5rem; width: auto; padding: 0.2rem 0; font-size: 0.875rem; font-weight: 400; cursor: pointer }
label span { margin-inline-start: auto; color: var(--muted-foreground); font-variant-numeric: tabular-nums }

.alert { overflow-wrap: anywhere }
.nothing { padding: 2rem 1rem; border: 1px dashed var(--narrower); border-radius: 0.5rem; font: 1.2rem var(--font-heading); text-align: center }
.narrower { margin-top: 0.5rem }

@media (width < 46rem) {
  .matches { grid-template-columns: minmax(0, 1fr) }
  .facets { gap: 0.5rem }
  fieldset div { display: flex; gap: 0.4rem; overflow-x: auto }
  label { flex: none; padding: 0.35rem 0.7rem; border: 1px solid var(--border); border-radius: 1rem; background: var(--sheet) }
}
