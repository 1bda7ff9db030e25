.days { margin-inline: 0; padding: 0; list-style: none }
.days li { display: grid; grid-template-columns: 15rem 1fr; gap: .6rem 1rem; padding-block: 1rem; border-top: 1px solid var(--border) }
.days h2 { font-family: var(--font-heading); font-size: 1.2rem }
.choices { display: grid; grid-template-columns: repeat(auto-fill, minmax(9rem, 1fr)); gap: .5rem }
.choice { display: grid; align-content: start; justify-content: start; gap: .1rem; padding: .55rem .75rem; border: 1px solid var(--input); border-radius: var(--radius); background: var(--card); text-align: start }
.choice:hover { border-color: var(--primary-text); box-shadow: 0 0 0 1px var(--primary-text) }
.choice small { color: var(--muted-foreground) }
.held { border: 1px dashed var(--open); background: var(--open-tint) }
.held .note { display: flex; align-items: center; gap: .3rem; color: var(--open); font-weight: 600 }

@media (width < 40rem) {
  .days li { grid-template-columns: 1fr }
}
