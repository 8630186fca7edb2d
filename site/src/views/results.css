hgroup { display: flex; flex-flow: row wrap; align-items: baseline; gap: 0 0.8rem }
hgroup:not(:first-child) { margin-top: 0.9rem }
h2 { margin: 0; color: var(--tone); font: 700 1.4rem var(--font-heading) }
h2 span { margin-inline-start: 0.15rem; font-weight: 400 }
p { margin: 0; color: var(--muted-foreground); font-size: 0.875rem }

section { display: grid; grid-template-columns: minmax(0, 1fr); gap: 0.6rem }
#recipes { margin-top: 0.9rem }
