.appointment { border: 2px var(--hold-line) var(--hold-color) }
.appointment h2 { margin-bottom: .35rem; font-size: clamp(1.4rem, 4vw, 1.9rem); line-height: 1.15 }
.outlook { padding: .8rem 1rem; border-radius: var(--radius); background: var(--hold-tint) }
.outlook strong { display: block }
