code { padding: 0; border: 0; background: none; font-size: inherit; white-space: pre-wrap; overflow-wrap: anywhere }
var { font-style: normal; font-weight: 700 }
.sign { color: var(--muted-foreground) }
.of-person, .of-blank { color: var(--person) }
.of-library { color: var(--library) }
