h2 { font: 700 1.4rem var(--font-heading) }
a { color: inherit; font-size: 0.85rem; text-decoration: none }
a:hover { text-decoration: underline }
section :global(td) { white-space: normal }
section :global(tr) { padding-inline: 0.75rem; --row-background: var(--sheet) }
/* The data table spreads a row's color past its ends with shadows, which the header has none of. */
section :global(tbody :is(td, th)) { box-shadow: none }

@media (width >= 46rem) {
  section :global(:is(td, th)) { padding-inline: 0.75rem }
}
