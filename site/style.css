@import "stet/look";

/* Blue-black ink on warm paper. */
@palette { color: #27457a; gray: warm }

:root {
  --font-heading: "Iowan Old Style", "Palatino Linotype", Palatino, Georgia, "Liberation Serif", serif;
  --font-size: 15px;
  --radius: 8px;
  --firm: light-dark(#1d6b45, #74d0a0);
  --open: light-dark(#9a4d06, #f0b264);
  --open-tint: light-dark(#fdf3dc, #33270f);
}

.brand { font-family: var(--font-heading); font-size: 1.15rem }
.account { display: flex; align-items: center; gap: .5rem; color: inherit; text-decoration: none }
.eyebrow { color: var(--muted-foreground); font-size: .75rem; font-weight: 600; letter-spacing: .08em; text-transform: uppercase }
label > :has(> [role=combobox]), label [role=combobox] { width: 100% }
.short-form { max-width: 32rem }
.field-row { display: grid; grid-template-columns: repeat(auto-fit, minmax(7.5rem, 1fr)); gap: .75rem }
.weekdays { display: flex; flex-wrap: wrap; gap: .4rem .9rem }
.weekdays label { gap: .35rem }
dialog.roomy { width: 32rem }
.two-columns { display: grid; grid-template-columns: repeat(auto-fit, minmax(min(24rem, 100%), 1fr)); gap: 1.25rem; align-items: start }
.card-title { display: flex; flex-wrap: wrap; align-items: center; justify-content: space-between; gap: .5rem }
.card-title > *, .appointment p, form > p { margin: 0 }
.email { display: block; color: var(--muted-foreground) }

/* A time is drawn in pencil until it's firm, and then in ink. */
[data-hold] { --hold-color: var(--muted-foreground); --hold-line: dashed; --hold-tint: color-mix(in srgb, var(--hold-color) 9%, var(--card)) }
[data-hold=open], [data-hold=withheld] { --hold-color: var(--open); --hold-tint: var(--open-tint) }
[data-hold=firm] { --hold-color: var(--firm); --hold-line: solid }
.hold-badge { display: inline-flex; align-items: center; gap: .3rem; color: var(--hold-color); font-size: .8125rem; font-weight: 600; white-space: nowrap; vertical-align: middle }
.appointment[data-hold] { border: 2px var(--hold-line) var(--hold-color) }
.appointment h2 { margin-bottom: .35rem; font-family: var(--font-heading); font-size: clamp(1.4rem, 4vw, 1.9rem); line-height: 1.15 }

/* Checklists */
.papers { margin: 0; padding: 0; list-style: none }
.papers:empty { display: none }
.papers li { display: flex; align-items: center; gap: .6rem; min-height: 2.75rem; border-top: 1px solid var(--border); overflow-wrap: anywhere }
.papers li > :is(label, span) { flex: 1; padding-block: .6rem }
.papers small { color: var(--muted-foreground); white-space: nowrap }
.ask { gap: .6rem; padding-top: 1rem; border-top: 1px solid var(--border) }
.bundles { --gap: .35rem }

/* Signing in */
.welcome { display: grid; grid-template-columns: repeat(auto-fit, minmax(min(20rem, 100%), 1fr)); gap: 2rem 4rem; align-content: center; align-items: center; max-width: 60rem; min-height: 100dvh; margin-inline: auto; padding: 2rem 1.25rem }
.welcome h1 { font-size: clamp(2rem, 5vw, 3rem); line-height: 1.05 }
.welcome ol { display: grid; gap: 1.1rem; margin: 1rem 0 0; padding: 0 }
.welcome li { display: flex; gap: .9rem; color: var(--muted-foreground) }
.welcome li svg { flex: none; width: 1.5rem; height: 1.5rem; color: var(--primary-text) }
.welcome li strong { display: block; color: var(--foreground) }
.sign-in button { width: 100% }
.sign-in { width: 100%; max-width: 24rem; margin-inline: auto }
.signed-out { visibility: hidden }
.sign-in-again { width: 26rem; border: 0; background: none; box-shadow: none }
.sign-in-again[open] { display: grid; gap: 1rem }
.sign-in-again > .row { order: -1 }
.sign-in-again::backdrop { background: var(--background) }
fieldset[name=code] { display: contents }
