.updates { display: grid; gap: .8rem; margin: 0; padding: 0; list-style: none }
.updates li { padding-inline-start: .8rem; border-inline-start: 2px solid var(--border) }
.updates small { margin-inline-end: .5rem; color: var(--muted-foreground) }
.change { display: flex; flex-wrap: wrap; align-items: center; gap: .75rem 1.5rem; padding: 1rem 1.25rem; border-inline-start: 4px solid var(--open); border-radius: var(--radius); background: color-mix(in srgb, var(--open) 11%, var(--card)) }
.change p { flex: 1 1 20rem }
.change strong { display: block }
