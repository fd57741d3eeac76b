.explanation { display: grid; gap: .5rem; padding: .875rem 1rem; border: 1px solid var(--border); border-radius: var(--radius); background: var(--card) }
.explanation > header { display: flex; align-items: baseline; justify-content: space-between; gap: .75rem; margin: 0 }
h3 { flex: 1; margin: 0; font-size: .9375rem; font-variant-numeric: tabular-nums }
p { margin: 0 }
.withdrawn h3, .withdrawn .note { color: var(--muted-foreground); text-decoration: line-through }
.note, .comment { white-space: pre-wrap; overflow-wrap: anywhere }
.byline { color: var(--muted-foreground); font-size: .8125rem }
.comment { padding-inline-start: .625rem; border-inline-start: 2px solid var(--input); font-size: .875rem }
.actions { --gap: .5rem; margin-top: .125rem }
