.outlook { padding: .8rem 1rem; border-radius: var(--radius); background: var(--hold-tint) }
.outlook strong { display: block }
