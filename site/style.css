@import "stet/look";

/* The build works out the page's colors from this one. School bus yellow is kept for route numbers and the logo. */
@palette { color: #1d4e89; gray: warm }

:root { --bus-yellow: #ffc629; --bus-ink: #1f1a0e; --radius: 0.6rem }

/* Signing in */
.lobby { display: grid; gap: 1.25rem; width: min(26rem, 100% - 2rem); margin: 10vh auto 2rem }
.lobby > header { display: grid; justify-items: center; gap: 0.5rem; text-align: center }
.lobby > header strong { font-size: 1.6rem; letter-spacing: -0.02em }
.lobby h1 { font-size: 1.2rem }
.lobby .logo { font-size: 2rem }
.account { max-width: 28rem }
.signed-out { visibility: hidden }
.sign-in-again { width: 26rem; border: 0; background: none; box-shadow: none }
.sign-in-again[open] { display: grid; gap: 1rem }
.sign-in-again > .row { order: -1 }
.sign-in-again::backdrop { background: var(--background) }

/* Pieces that every screen uses */
.logo { display: inline-grid; place-items: center; width: 1.9em; height: 1.9em; border-radius: 0.45em; background: var(--bus-yellow); color: var(--bus-ink) }
.logo svg { width: 1.2em; height: 1.2em; color: inherit }
.route-number { display: inline-block; flex: none; min-width: 2.1em; padding: 0.05em 0.4em; border-radius: 0.35em; background: var(--bus-yellow); color: var(--bus-ink); font-weight: 750; font-variant-numeric: tabular-nums; text-align: center; white-space: nowrap; print-color-adjust: exact }
.route-name, .person { display: inline-flex; align-items: center; gap: 0.5em }
form > footer > .start { margin-inline-end: auto }
.fields { display: grid; grid-template-columns: 1fr 1fr; gap: 1rem; align-items: start }
.fields.short-first { grid-template-columns: 7rem 1fr }
.fields input, .fields select { width: 100%; min-width: 0 }
.person .avatar { width: 1.6rem; height: 1.6rem; font-size: 0.65rem }
h1 .route-number { min-width: 1.5em; padding-block: 0.1em }
a.route-name { color: inherit; font-weight: 550; text-decoration: none }
a.route-name:hover { text-decoration: underline }
.load { display: inline-flex; align-items: center; gap: 0.6em; color: var(--muted-foreground); font-variant-numeric: tabular-nums; white-space: nowrap }
.gauge { width: 4rem; height: 0.4rem; overflow: hidden; border-radius: 1rem; background: var(--border) }
.gauge > span { display: block; height: 100%; background: var(--primary) }
.load.over .gauge > span { background: var(--destructive) }
.route-chip { text-decoration: none }
.chips { display: inline-flex; flex-wrap: wrap; gap: 0.25rem }
.sentence { margin: 0 }
.sentence strong { font-weight: 600 }
.sentence .badge { white-space: normal }
.attribution { display: flex; flex-wrap: wrap; column-gap: 0.6em; color: var(--muted-foreground); overflow-wrap: anywhere }
.attribution q { color: var(--foreground) }

/* A main column with a narrow one beside it, or below it on a small screen. */
.with-aside { display: grid; grid-template-columns: minmax(0, 1fr) 20rem; gap: 1.5rem; align-items: start }
@media (width < 60rem) { .with-aside { grid-template-columns: minmax(0, 1fr) } }

/* The board, and the releases */
.group { padding: 0; overflow: hidden }
.group > header { display: flex; flex-wrap: wrap; align-items: center; justify-content: space-between; gap: 0.5rem 1rem; margin: 0; padding: 1rem 1.25rem 0.85rem }
.group > .tiles { margin: 0 1.25rem 1rem }
.remark { display: flex; gap: 0.6rem; margin: 0; color: var(--muted-foreground); overflow-wrap: anywhere }
.remark svg { flex: none; margin-top: 0.15em }
.group > .remark { margin: 0 1.25rem 0.85rem }
.released-routes { display: flex; flex-wrap: wrap; gap: 0.4rem 1.25rem; margin: 0 1.25rem 1rem; padding: 0; list-style: none; overflow-wrap: anywhere }
.released-routes li { display: flex; flex-wrap: wrap; align-items: center; gap: 0.25rem 0.5rem; margin: 0 }
.group > header > hgroup h2 { font-size: 1.15rem }
.group.is-ready { border-color: var(--success-mark) }
.group.is-ready .verdict { color: var(--success); font-weight: 600 }
.group > footer { display: block; margin: 0; padding: 0.7rem 1.25rem; border-top: 1px solid var(--border); background: var(--muted); color: var(--muted-foreground); font-size: 0.875rem }
.stack > .empty { border: 1px dashed var(--border); border-radius: var(--radius) }
.recap { display: grid; gap: 0.5rem; margin: 0; padding: 0.75rem 1rem; border-radius: var(--radius); background: var(--muted); list-style: none }
@media screen { .day-list { max-height: 35dvh; overflow-y: auto } }
.side-list ul { margin: 0.5rem 0 0; padding: 0; list-style: none }
.side-list li { display: flex; flex-wrap: wrap; align-items: center; justify-content: space-between; gap: 0.3rem 0.5rem; padding-block: 0.7rem }
.side-list li:last-child { padding-bottom: 0 }
.side-list li + li { border-top: 1px solid var(--border) }
.holdups .person { flex-wrap: wrap; font-weight: 550 }
.side-list .chips { font-size: 0.875rem }
.side-list small { flex-basis: 100%; color: var(--muted-foreground) }
.reminded { color: var(--muted-foreground); font-size: 0.8125rem }
.holdups .is-me .person-name::after { content: " (you)"; color: var(--muted-foreground); font-weight: 400 }

/* A route's sheet */
.planned-by { display: flex; align-items: center; gap: 0.5em; margin-top: 0.6rem }
.sheet { padding: 0 0 0.5rem }
.sheet [role=tablist] { padding: 0.25rem 1rem 0; overflow-x: auto }
.sheet header { display: flex; flex-wrap: wrap; align-items: center; justify-content: space-between; gap: 0.5rem 1rem; padding: 0.25rem 1.25rem 0.9rem }
.sheet .totals { display: flex; flex-wrap: wrap; gap: 0 1rem; margin-top: 0.2rem; color: var(--muted-foreground) }
@media print {
  .with-aside { display: block }
  .with-aside > aside, .sheet [role=tablist], main button { display: none }
}
.review { --gap: 0.75rem }
.review h2 { display: flex; align-items: center; gap: 0.5rem }
.review p { color: var(--muted-foreground) }
.review form { gap: 0.5rem; margin-top: 0.25rem; padding-top: 0.9rem; border-top: 1px solid color-mix(in oklab, var(--warning-mark) 30%, transparent) }
.review textarea { min-height: 3.5rem; background: var(--card) }
.review.is-waiting { background: var(--warning-soft); border-color: color-mix(in oklab, var(--warning-mark) 40%, transparent) }
.review.is-waiting h2 { color: var(--warning) }
.review.is-ready { background: var(--success-soft); border-color: color-mix(in oklab, var(--success-mark) 40%, transparent) }
.review.is-ready h2 { color: var(--success) }
.review .agreement { color: var(--foreground); font-weight: 550 }
.early-start { --gap: 0.75rem; overflow-wrap: anywhere }
.early-start p { color: var(--muted-foreground) }
dialog.agreeing { width: 40rem }
.possible-sheet { display: block; margin: 0; padding: 0; overflow: hidden; border: 1px solid var(--border); border-radius: var(--radius) }
.possible-sheet > header { display: flex; flex-wrap: wrap; align-items: center; justify-content: space-between; gap: 0.25rem 1rem; padding: 0.6rem 1rem; background: var(--muted) }
.preview { display: grid; gap: 0.4rem; margin: 0; padding: 0.75rem 1rem; border-radius: var(--radius); background: var(--muted); list-style: none }
.preview li { display: flex; gap: 0.6rem }
.preview svg { flex: none; margin-top: 0.15em }

/* The tables */
td strong { font-weight: 550 }
.coming { display: grid; gap: 0.25rem; margin: 0; padding: 0; list-style: none }
.coming .badge { margin-inline-end: 0.5em }
