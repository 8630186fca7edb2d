nav { display: grid; gap: 0.4rem; margin-top: 0.75rem }
h2 { margin: 0 }
a { display: grid; gap: 0.1rem; padding: 0.55rem 1rem; border: 1px solid var(--border); border-radius: 0.5rem; text-decoration: none; overflow-wrap: anywhere }
a:hover { background: var(--sheet) }
code { padding: 0; background: none; color: var(--person); font-size: 0.95rem }
span { color: var(--muted-foreground) }
