div { display: flex; flex-wrap: wrap; align-items: center; gap: 0.4rem 1rem; margin-top: 0.75rem; padding-top: 1rem; border-top: 1px solid var(--border) }
label { color: var(--muted-foreground); font-weight: 400 }
div :global(input) { flex: 1 1 12rem; width: auto }
