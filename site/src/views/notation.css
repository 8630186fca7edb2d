aside { font-size: 0.85rem }
h2 { margin: 1.3rem 0 0.4rem }
h2:first-child { margin-top: 0 }
dl { display: grid; grid-template-columns: max-content 1fr; gap: 0; margin: 0 }
dt, dd { margin: 0; padding: 0.28rem 0; border-top: 1px solid var(--border); font-size: inherit }
dd { padding-inline-start: 0.9rem }
dd, p { color: var(--muted-foreground) }
p { margin: 0 }
code { padding: 0; background: none; color: var(--foreground); font-size: 0.8rem; font-weight: 400 }
b { white-space: nowrap }
.yours { color: var(--person) }
.theirs { color: var(--library) }
