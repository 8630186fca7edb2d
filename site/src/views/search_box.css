search { display: grid; grid-template-columns: minmax(0, 1fr) auto; gap: 0.7rem 1.5rem }
.field, #reading { grid-column: 1 / -1 }

.field {
  display: flex;
  align-items: center;
  gap: 0.75rem;
  padding: 0.35rem 0.6rem 0.35rem 1rem;
  border: 1px solid #ffffff38;
  border-radius: 0.7rem;
  background: var(--sheet);
  color: var(--muted-foreground);
}
.field:has(input:focus) { outline: 3px solid #f5c26b }
.field:focus-within .shortcut-hint { visibility: hidden }

input {
  flex: 1;
  min-width: 0;
  /* The line sets the height. Given one of its own, Chromium's field can cut off underscores. */
  height: auto;
  padding: 0;
  border: 0;
  outline: 0;
  background: none;
  box-shadow: none;
  color: var(--foreground);
  font: clamp(1rem, 2.4vw, 1.45rem)/2.9rem var(--font-code);
  font-variant-ligatures: none;
}

#reading { min-height: 1.5em; margin: 0; font: 1.1rem/1.5 var(--font-heading); overflow-wrap: anywhere }
#reading strong { color: #ffd591; font-weight: 400 }
code { margin-inline-end: 0.5rem; background: #ffffff1f; color: inherit; font-size: 0.85rem; white-space: pre-wrap }
mark { padding: 0 0.15em; background: #f5c26b; color: #17233f }
mark:empty::after { content: "?" }

nav { display: flex; flex-wrap: wrap; align-items: center; gap: 0.4rem; color: #b9c4dc; font-size: 0.85rem }
nav span { margin-inline-end: 0.2rem }
.example { padding: 0.2rem 0.7rem; border: 1px solid #ffffff38; border-radius: 1rem; color: #e6ebf6; text-decoration: none; white-space: nowrap }
.example:hover { background: #ffffff1f }
nav :focus-visible { outline-color: #f5c26b }
.help { gap: 1rem }
.help a, .help button { color: #e6ebf6; font: inherit; text-decoration: underline }

/* A wide window has the notation beside the results already. */
@media (width >= 66rem) {
  .help button { display: none }
}

@media (width < 46rem) {
  nav { grid-column: 1 / -1; flex-wrap: nowrap; overflow-x: auto; padding-block: 0.25rem }
  .field > :global(svg) { display: none }
  #reading { font-size: 1rem }
}

/* Narrower letters and not smaller ones, since an iPhone zooms in on a field with text under 16px. */
@media (width < 32rem) {
  input { font-family: var(--font-sans) }
}
