.stops { margin: 0; padding: 0; list-style: none }
.stops > li { --dot: var(--primary); display: grid; grid-template-columns: 5.2rem 1.5rem 1fr auto auto; column-gap: 0.6rem; padding-inline: 1rem; line-height: 1.5rem; break-inside: avoid }
.time, .place, .riders { padding-block: 0.7rem }
.time { font-variant-numeric: tabular-nums; text-align: end; white-space: nowrap }
.riders { color: var(--muted-foreground); font-variant-numeric: tabular-nums; white-space: nowrap }
.place { min-width: 0; overflow-wrap: anywhere }
.place > strong { font-weight: 600 }

/* The line runs from the first stop's dot to the last one's. */
.track { position: relative; print-color-adjust: exact }
.track::before { content: ""; position: absolute; inset: 0 calc(50% - 2px); background: var(--bus-yellow) }
li:first-child > .track::before { top: 1.45rem }
li:last-child > .track::before { bottom: calc(100% - 1.45rem) }
.track::after { content: ""; position: absolute; top: 1rem; left: calc(50% - 0.45rem); width: 0.9rem; height: 0.9rem; box-sizing: border-box; border: 3px solid var(--dot); border-radius: 50%; background: var(--card) }

.actions { display: flex; align-items: start; justify-content: end; min-width: 2rem; padding-top: 0.6rem }
.place > .badge { margin-inline-start: 0.6rem; text-decoration: none; white-space: normal }
.stops > .gained { --dot: var(--success-mark); background: color-mix(in oklab, var(--success-soft) 60%, transparent) }
.stops > .adjusted { --dot: var(--warning-mark); background: color-mix(in oklab, var(--warning-soft) 60%, transparent) }
.stops > .lost { --dot: var(--destructive); background: color-mix(in oklab, var(--destructive-soft) 55%, transparent) }
.lost > .time, .lost > .riders, .lost strong { color: var(--muted-foreground); text-decoration: line-through }

@media (width < 40rem) {
  .stops > li { grid-template-columns: 4.3rem 1rem 1fr auto; padding-inline: 0.4rem }
  .time { grid-area: 1 / 1 / 3 }
  .track { grid-area: 1 / 2 / 3 }
  .place { padding-bottom: 0 }
  .riders { grid-area: 2 / 3; padding-top: 0; font-size: 0.875em }
  .actions { grid-area: 1 / 4 / 3 }
  .place > .badge { display: table; margin: 0.15rem 0 }
}

@media print { .actions { display: none } }
