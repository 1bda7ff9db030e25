.entry { display: grid; grid-template-columns: minmax(0, 1fr); gap: .15rem; width: 100%; padding: .55rem .7rem; border: 1px solid var(--border); border-radius: var(--radius); text-align: start }
.entry:hover { box-shadow: 0 0 0 2px var(--border) }
.entry[data-hold] { border: 1.5px var(--hold-line) var(--hold-color); background: var(--hold-tint) }
.entry strong { overflow-wrap: anywhere }
.past { border-color: transparent; background: var(--muted); color: var(--muted-foreground) }
.line { display: flex; align-items: center; justify-content: space-between; gap: .5rem }
.line time { font-size: .8125rem; font-weight: 600; white-space: nowrap }
.line small { overflow: hidden; color: var(--muted-foreground); text-overflow: ellipsis; white-space: nowrap }
.line .count { flex: none }
.left { display: flex; align-items: center; gap: .3rem; font-weight: 600 }
