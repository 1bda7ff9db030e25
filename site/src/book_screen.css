.week-links { --gap: .25rem }
.week { display: grid; grid-template-columns: repeat(auto-fit, minmax(9rem, 1fr)); gap: 1.5rem .75rem; align-items: start }
.day { display: grid; gap: .5rem }
.day h2 { padding-bottom: .4rem; border-bottom: 2px solid var(--border); font-size: 1.05rem }
.day[aria-current] h2 { border-color: var(--primary); color: var(--primary-text) }
