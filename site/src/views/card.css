article {
  display: grid;
  grid-template-columns: minmax(0, 1fr);
  gap: 0.35rem;
  padding: 0.8rem 1rem;
  border: 1px solid var(--border);
  border-inline-start: 4px solid var(--tone);
  border-radius: 0.5rem;
  background: var(--sheet);
}

header { display: flex; flex-wrap: wrap; align-items: center; gap: 0.3rem }
h3 { margin: 0 auto 0 0; padding-inline-end: 0.5rem; font: 700 1.05rem var(--font-sans) }
:is(h3, h4) span { color: var(--muted-foreground); font-weight: 400 }
p { margin: 0 }
.offered { font-size: 1.05rem }
.offered a { color: inherit; text-decoration: underline var(--tone); text-underline-offset: 0.3em }
.summary { color: var(--muted-foreground) }

.adjustment {
  padding: 0.05rem 0.55rem;
  border-radius: 1rem;
  background: color-mix(in srgb, var(--tone) 11%, transparent);
  color: var(--tone);
  font-size: 0.76rem;
}

.replacements { display: flex; flex-wrap: wrap; gap: 0.35rem; margin: 0.15rem 0 0; padding: 0; list-style: none }
.replacements li { margin: 0; padding: 0.1rem 0.55rem; border: 1px solid var(--border); border-radius: 0.35rem; background: var(--paper); font-size: 0.875rem }

footer { display: flex; flex-wrap: wrap; align-items: center; gap: 0.35rem 1rem }
footer button { margin-inline-start: auto; font-size: 0.85rem }

.line { margin-block: 0.15rem; border: 1px solid var(--border); border-radius: 0.45rem; background: var(--paper) }
.ingredient { display: flex; flex-wrap: wrap; align-items: baseline; gap: 0.1rem 0.75rem }
h4 { margin: 0; font: 600 0.95rem var(--font-sans) }
.ingredient .offered { min-width: 0; font-size: 0.95rem }
.ingredient .summary { flex-basis: 100% }

.passed { display: flex; align-items: center; gap: 0.4rem; justify-self: start; max-width: 100%; margin-block: 0.15rem; padding: 0.15rem 0.65rem 0.15rem 0.45rem; border-radius: 0.6rem; background: color-mix(in srgb, var(--tone) 11%, transparent); color: var(--tone); font-size: 0.875rem }
.passed span { min-width: 0 }
