header, main { padding-inline: max(var(--page-margin), (100% - var(--page-width)) / 2) }
header { padding-block: 1.4rem 1.2rem; background: #17233f; color: #f4f1e8 }
hgroup { display: flex; flex-flow: row wrap; align-items: baseline; gap: 0 1.2rem; margin-bottom: 0.9rem }
h1 { margin: 0; color: inherit; font-size: clamp(1.6rem, 4vw, 2rem); font-weight: 400 }
hgroup p { margin: 0; color: #b9c4dc }

main { display: grid; grid-template-columns: minmax(0, 1fr) 15rem; align-items: start; gap: 2rem; padding-block: 1.7rem 4rem }

@media (width < 66rem) {
  main { grid-template-columns: minmax(0, 1fr) }
}
