.history { margin: 0; padding: 0; list-style: none; font-size: .875rem }
li { display: grid; grid-template-columns: 1fr auto; gap: 0 1rem; margin: 0; padding-block: .5rem; border-top: 1px solid var(--border) }
p { margin: 0; overflow-wrap: anywhere }
.detail { grid-column: 1 / -1; color: var(--muted-foreground) }
