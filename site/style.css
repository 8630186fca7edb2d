@import "stet/look";

@palette { color: #27509b; gray: warm }

:root {
  --font-heading: "Iowan Old Style", Charter, "Palatino Linotype", Georgia, "Liberation Serif", serif;
  --font-code: ui-monospace, Menlo, "DejaVu Sans Mono", Consolas, monospace;
  --page-width: 80rem;
  --page-margin: clamp(1rem, 3vw, 2rem);
  --paper: light-dark(#f8f5ee, #14161c);
  --sheet: light-dark(#fff, #1d2028);

  /* A variable's color says whose it is. */
  --person: light-dark(#0b62c4, #7db9ff);
  --library: light-dark(#b81f68, #ff8fc2);

  --named: light-dark(#27509b, #9dbcf5);
  --exact: light-dark(#18733f, #62d294);
  --general: light-dark(#5b46c2, #b3a5ff);
  --rearranged: light-dark(#a35400, #f5b355);
  --narrower: light-dark(#66625a, #aaa69e);
  --recipes: light-dark(#0a6c78, #5fd0dc);
}

body { background: var(--paper) }
code { font-family: var(--font-code); font-variant-ligatures: none }

.group-named { --tone: var(--named) }
.group-exact { --tone: var(--exact) }
.group-general { --tone: var(--general) }
.group-rearranged { --tone: var(--rearranged) }
.group-narrower { --tone: var(--narrower) }
.group-recipes { --tone: var(--recipes) }

.eyebrow {
  color: var(--muted-foreground);
  font: 600 0.72rem/1.6 var(--font-sans);
  letter-spacing: 0.07em;
  text-transform: uppercase;
}
