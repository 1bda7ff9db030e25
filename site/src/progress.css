.progress { display: inline-flex; align-items: center; gap: .5rem; color: var(--muted-foreground); font-size: .8125rem; white-space: nowrap; vertical-align: middle }
.track { width: 3.5rem; height: .375rem; border-radius: 1rem; background: var(--border); overflow: hidden }
.track span { display: block; height: 100%; background: var(--primary-text); transition: width .2s }
.complete .track span { background: var(--firm) }
