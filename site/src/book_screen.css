.week-links { --gap: .25rem }
.tally { display: flex; flex-wrap: wrap; gap: .4rem .5rem; margin-bottom: 1.5rem }
.tally div { display: flex; align-items: center; gap: .5rem; padding: .25rem .75rem; border: 1px solid var(--border); border-radius: 2rem; background: var(--card) }
.tally dt { display: flex; color: var(--muted-foreground); font-size: .8125rem; font-weight: 600 }
.tally dd { margin: 0; font-weight: 700 }
.week { display: grid; grid-template-columns: repeat(auto-fit, minmax(11.5rem, 1fr)); gap: 1.5rem .75rem; align-items: start }
.day { display: grid; gap: .5rem }
.day > h2 { padding-bottom: .4rem; border-bottom: 2px solid var(--border); font-family: var(--font-heading); font-size: 1.15rem }
.day[aria-current] h2 { border-color: var(--primary); color: var(--primary-text) }
