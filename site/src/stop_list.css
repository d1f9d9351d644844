.stops { margin: 0; padding: 0; list-style: none }
.stops > li { --dot: var(--primary); display: grid; grid-template-columns: 5.2rem 1.5rem 1fr auto auto; column-gap: 0.6rem; padding-inline: 1rem; line-height: 1.5rem; break-inside: avoid }
.time, .place, .riders { padding-block: 0.7rem }
.time { font-variant-numeric: tabular-nums; text-align: end; white-space: nowrap }
.riders { color: var(--muted-foreground); font-variant-numeric: tabular-nums; white-space: nowrap }
.place { min-width: 0; overflow-wrap: anywhere }
.place > strong { font-weight: 600 }

/* The line runs from the first stop's dot to the last one's. */
.track { position: relative; print-color-adjust: exact }
.track::before { content: ""; position: absolute; inset: 0 calc(50% - 2px); background: var(--bus-yellow) }
li:first-child > .track::before { top: 1.45rem }
li:last-child > .track::before { bottom: calc(100% - 1.45rem) }
.track::after { content: ""; position: absolute; top: 1rem; left: calc(50% - 0.45rem); width: 0.9rem; height: 0.9rem; box-sizing: border-box; border: 3px solid var(--dot); border-radius: 50%; background: var(--card) }
