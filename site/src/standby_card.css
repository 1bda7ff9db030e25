.standby > * { margin: 0 }
.standby dl { display: grid; grid-template-columns: auto 1fr; gap: .3rem 1.25rem; align-items: baseline }
.standby dt { color: var(--muted-foreground) }
.standby dd { margin: 0; overflow-wrap: anywhere }
