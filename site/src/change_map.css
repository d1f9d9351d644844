.change-map { --lane: 2.75rem; --ink: var(--primary-text); padding: 0.75rem 1.25rem 0.5rem; border-top: 1px solid var(--border); print-color-adjust: exact }
ol { margin: 0; padding: 0; list-style: none }
li, .heading { display: flex; gap: 0.75rem }
.heading { align-items: center; color: var(--muted-foreground) }
.heading .lanes { font-size: 0.8rem }
.words { flex: 1; min-width: 0; padding-block: 0.5rem; line-height: 1.5rem; overflow-wrap: anywhere }
.lanes { display: flex; flex: none }
.lanes > span { position: relative; width: var(--lane); text-align: center }

/* Each lane draws its route's line as its background, its piece of an arrow as ::before, and its dot as ::after. */
.lane { --middle: 1.25rem; background: linear-gradient(var(--bus-yellow) 0 0) center / 4px 100% no-repeat; margin-bottom: -1px }
.lane::before, .lane::after { position: absolute; top: var(--middle); box-sizing: border-box; translate: 0 -50% }
.crosses::before, .leaves-right::before, .leaves-left::before { content: ""; height: 2px; background: var(--ink) }
.crosses::before { inset-inline: 0 }
.leaves-right::before { inset-inline: 50% 0 }
.leaves-left::before { inset-inline: 0 50% }
.arrives-right::before, .arrives-left::before { content: ""; width: calc(50% - 0.45rem); height: 12px; background: var(--ink); clip-path: polygon(0 5px, calc(100% - 8px) 5px, calc(100% - 8px) 0, 100% 50%, calc(100% - 8px) 100%, calc(100% - 8px) 7px, 0 7px) }
.arrives-right::before { left: 0 }
.arrives-left::before { right: 0; scale: -1 1 }

.lane:not(.clear, .crosses)::after { content: ""; left: 50%; width: 0.85rem; height: 0.85rem; translate: -50% -50%; border: 2px solid var(--ink); border-radius: 50%; background: var(--card) }
.lane.lane:is(.arrives-right, .arrives-left)::after { background: var(--ink) }
.lane.lane:is(.adds, .closes, .adjusts)::after { width: 1.15rem; height: 1.15rem; border: 0; color: var(--card); font-size: 0.85rem; font-weight: 700; line-height: 1.1rem }
.lane.lane.adds::after { content: "+"; background: var(--success) }
.lane.lane.closes::after { content: "×"; background: var(--destructive) }
.lane.lane.adjusts::after { content: "~"; background: var(--warning) }

@media (width < 40rem) {
  .change-map { --lane: 2.1rem }
  .many-lanes .lanes { display: none }
}
