.closing { display: flex; flex-wrap: wrap; align-items: center; justify-content: space-between; gap: .5rem 1rem; min-height: 3rem; padding: .5rem .875rem; border-radius: var(--radius); background: var(--muted); font-size: .875rem }
.closing > p { display: flex; align-items: center; gap: .5rem; margin: 0; overflow-wrap: anywhere }
