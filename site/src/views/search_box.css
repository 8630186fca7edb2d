search { display: grid; grid-template-columns: minmax(0, 1fr); gap: 0.7rem }

.field {
  display: flex;
  align-items: center;
  gap: 0.75rem;
  padding: 0.35rem 0.6rem 0.35rem 1rem;
  border-radius: 0.7rem;
  background: var(--sheet);
  color: var(--muted-foreground);
}
.field:has(input:focus) { outline: 3px solid #f5c26b }

input {
  flex: 1;
  min-width: 0;
  height: 2.9rem;
  padding: 0;
  border: 0;
  outline: 0;
  background: none;
  box-shadow: none;
  color: var(--foreground);
  font: clamp(1rem, 2.4vw, 1.45rem) var(--font-code);
  font-variant-ligatures: none;
}

#reading { min-height: 1.5em; margin: 0; font: 1.1rem/1.5 var(--font-heading); overflow-wrap: anywhere }
#reading strong { color: #ffd591; font-weight: 400 }
code { margin-inline-end: 0.5rem; background: #ffffff1f; color: inherit; font-size: 0.85rem; white-space: pre-wrap }
mark { padding: 0 0.15em; background: #f5c26b; color: #17233f }
mark:empty::after { content: "?" }

nav { display: flex; flex-wrap: wrap; align-items: center; gap: 0.4rem; color: #b9c4dc; font-size: 0.85rem }
nav span { margin-inline-end: 0.2rem }
a { padding: 0.2rem 0.7rem; border: 1px solid #ffffff38; border-radius: 1rem; color: #e6ebf6; text-decoration: none; white-space: nowrap }
.browse { margin-inline-start: auto; border-color: transparent; text-decoration: underline }
a:hover { background: #ffffff1f }
a:focus-visible { outline-color: #f5c26b }

@media (width < 46rem) {
  nav { flex-wrap: nowrap; overflow-x: auto; padding-block: 0.25rem }
  .field > :global(svg) { display: none }
  #reading { font-size: 1rem }
}
