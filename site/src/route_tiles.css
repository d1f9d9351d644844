.tiles { display: grid; grid-template-columns: repeat(auto-fill, minmax(13rem, 1fr)); gap: 0.5rem; margin: 0; padding: 0; list-style: none }
.tile { display: grid; grid-template-columns: auto 1fr; align-content: start; align-items: baseline; gap: 0.3rem 0.5rem; height: 100%; padding: 0.6rem 0.75rem; border: 1px solid transparent; border-radius: var(--radius); background: var(--warning-soft); color: inherit; text-decoration: none }
.tile:hover { border-color: var(--input) }
.tile strong { font-weight: 600; overflow-wrap: anywhere }
.tile small { display: flex; grid-column: 1 / -1; align-items: center; gap: 0.35rem; color: var(--warning) }
.tile small svg { flex: none }
.tile.is-ready { background: var(--success-soft) }
.tile.is-ready small { color: var(--success) }
.tile.is-mine:not(.is-ready) { border-color: var(--warning-mark) }
.tile.is-mine:not(.is-ready) small { font-weight: 650 }
.tile.tile .overfull { color: var(--destructive) }
.tile q { grid-column: 1 / -1; font-size: 0.8125rem; overflow-wrap: anywhere }
