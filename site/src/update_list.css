.updates { display: grid; gap: .8rem; margin: 0; padding: 0; list-style: none }
.updates li { padding-inline-start: .8rem; border-inline-start: 2px solid var(--border) }
.updates p, .change p { margin: 0 }
.updates small { margin-inline-end: .5rem; color: var(--muted-foreground) }
.change { display: flex; flex-wrap: wrap; align-items: center; justify-content: space-between; gap: .75rem 1.5rem; padding: 1rem 1.25rem; border-inline-start: 4px solid var(--open); border-radius: var(--radius); background: var(--open-tint) }
.change p { flex: 1 1 20rem; max-width: 48rem }
.change strong { display: block }
